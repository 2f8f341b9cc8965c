// Guesses what each row of a log is. `Header.role_of` gives the answer. Below it come the searches
// for the headings and the units, and then the tests of one row or one cell that they go by.
import ../flight_log { Headings }
import ./columns
import ./problem { Problem }
import ./rows { Row }
import ./vocabulary { is_heading_word, is_unit, quantity_named, words_of }

// A log with no headings is read as if it had these.
const assumed_headings: List<Text> = ["time", "height", "east", "north"]

// A title is any row above the headings. It may yet be a reading, but it's no mistake if it isn't.
// A comment starts with #, and wasn't taken for the headings or for units.
pub type Role = headings | units | stray_units | comment | title | reading

// The lines of the headings and their units. `names` has each heading with its unit in brackets.
pub type Header { pub readonly names: List<Text>, headings_line: Size?, units_line: Size? }

pub fn Header.new(rows: [Row]) -> Header {
  headings = find_headings(rows)
    else return Header { names: assumed_headings, headings_line: none, units_line: none }
  units = units_under(headings, rows)
  names = columns.with_units(headings.cells, units?.cells else [])
  Header { names, headings_line: headings.line, units_line: units?.line }
}

pub fn Header.headings(self) -> Headings {
  if @headings_line is none { :missing } else { :found }
}

pub fn Header.role_of(self, row: Row, is_after_a_reading: Bool) -> Role {
  if row.line == @headings_line { return :headings }
  if row.line == @units_line { return :units }
  if not is_after_a_reading and @are_stray_units(row) { return :stray_units }
  if row.is_comment() { return :comment }
  if not is_after_a_reading and row.line < (@headings_line else 0) { :title } else { :reading }
}

// Out of its place, a row of units has to be worded as headings are too, or a title such as "Flight
// to 30 km" would count. It does no harm if it only repeats the headings' own units.
fn Header.are_stray_units(self, row: Row) -> Bool {
  row.cells.any(cell => is_worded_as_a_heading(cell))
    and is_like_units(row, @names)
    and columns.all_named(columns.with_units(@names, row.cells)) != columns.all_named(@names)
}

// Headings may be among titles, comments and other figures, so this takes the row that names the
// most columns. Headings that aren't understood are still found, so that no order is assumed.
fn find_headings(rows: [Row]) -> Row? {
  match best_of(candidates_in(rows)) {
    none => last_row_of_labels(rows)
    some(row) if row.is_comment() => headings_under(row, rows) else row
    some(row) => row
  }
}

// A row that may be the headings, and how many of the four columns it names.
data Candidate { row: Row, named: Int }

// Before the readings, a candidate has to name two columns. Among them it has to name all four.
// Once any row has named all four, the first among the readings that doesn't ends the search.
fn candidates_in(rows: [Row]) -> List<Candidate> {
  var candidates = List<Candidate>(), have_readings_begun = false, were_all_named = false
  for row in rows {
    named = if label_count(row) < 4 or is_remark(row) { 0 } else { count_named(row.cells) }
    if named < 4 and (have_readings_begun or is_like_a_reading(row)) {
      if were_all_named { break }
      have_readings_begun = true
    } else if named >= 2 {
      candidates.push(Candidate { row, named })
      if named == 4 { were_all_named = true }
    }
  }

  candidates
}

// Of those that name the most columns, one that isn't a comment wins, and then the last.
fn best_of(candidates: [Candidate]) -> Row? {
  var best = try candidates.first()
  for next in candidates[1..] {
    if (next.named, not next.row.is_comment()) >= (best.named, not best.row.is_comment()) {
      best = next
    } else if next.named == 4 and not do_agree(best.row, next.row) {
      // This could be a comment under the headings, or the headings under a title.
      fail Problem.rival_headings(best.row.line, next.row.line)
    }
  }

  best.row
}

fn do_agree(one: Row, other: Row) -> Bool {
  one.cells.size == other.cells.size
    and columns.all_named(one.cells) == columns.all_named(other.cells)
}

// A comment that names the columns may only describe the log. Under it, "s,m,m,m" is its units, but
// "t (s),x (m),y (m),z (m)" is the real headings.
fn headings_under(comment: Row, rows: [Row]) -> Row? {
  if units_under(comment, rows) is some(units)
      and units.cells.any(cell => starts_with_a_unit(cell)) {
    return none
  }

  last_row_of_labels(
    rows.filter(row => row.line > comment.line and (not row.is_comment() or label_count(row) >= 4))
  )
}

// The last row before the readings that has no figures, and either fills four cells or names a
// column.
fn last_row_of_labels(rows: [Row]) -> Row? {
  end = rows.find_where(row => is_like_a_reading(row)) else rows.size
  rows[..end].last_where(row => {
    not is_remark(row)
      and figure_count(row) == 0
      and (label_count(row) >= 4 or count_named(row.cells) > 0)
  })
}

// Only comments may come between the headings and their units.
fn units_under(headings: Row, rows: [Row]) -> Row? {
  for row in rows {
    if row.line <= headings.line or is_remark(row) { continue }
    if is_like_units(row, headings.cells) { return row }
    if not row.is_comment() { break }
  }

  none
}

// A remark is a comment that can't be headings or units, since it's neither worded as they are nor
// a list of columns. "max height 30 km" is no part of such a list.
fn is_remark(row: Row) -> Bool {
  if not row.is_comment() or row.cells.any(cell => is_worded_as_a_heading(cell)) { return false }
  label_count(row) < 4 or count_named(row.cells) < 2 or row.cells.any(states_an_amount)
}

// A row of units mentions one, and isn't a bad reading, which has a bare figure in one of the four
// columns. Several words that aren't split into cells are only a note.
fn is_like_units(row: Row, headings: [Text]) -> Bool {
  if row.cells.size == 1 and words_of(row.cells[0]).size != 1 { return false }
  row.cells.any(cell => mentions_a_unit(cell)) and not columns.all_named(headings).any(column => {
    is_figure(row.cell(column.at)) and not mentions_a_unit(row.cell(column.at))
  })
}

fn is_like_a_reading(row: Row) -> Bool { figure_count(row) >= 4 and not row.is_comment() }

// Each cell is empty, a figure or a label.
fn figure_count(row: Row) -> Int { row.cells.count(cell => is_figure(cell)) }

fn label_count(row: Row) -> Int {
  row.cells.count(cell => not cell.is_empty() and not is_figure(cell))
}

// Whether a cell is a number, or starts as a time or a date does.
fn is_figure(cell: Str) -> Bool {
  unsigned = cell.trim_prefix("-").trim_prefix("+")
  (unsigned.size > 0 and unsigned[0].is_digit()) or cell.to_float() is not none
}

// How many of the four quantities these cells name, counting only the first in each.
fn count_named(cells: [Text]) -> Int {
  Set.of(cells.filter_map(cell => words_of(cell).filter_map(quantity_named).first())).size
}

fn states_an_amount(cell: Text) -> Bool {
  count_named([cell]) > 0 and cell.cut('(').0.words().list().any(word => word[0].is_digit())
}

// Whether a cell, or what it has in brackets, is worded as a heading is. That takes over two
// thirds of its words, which "time x y z temp" has and "wind north-east" hasn't.
fn is_worded_as_a_heading(cell: Str) -> Bool {
  alike = cell.replace("[", "(")
  alike.split('(').list().any(part => {
    words = words_of(part)
    3 * words.count(word => is_heading_word(word)) > 2 * words.size
  })
}

// By itself, 1000 is a figure and not a unit.
fn mentions_a_unit(cell: Str) -> Bool {
  words_of(cell).any(word => word is "utc" | "gmt" or (is_unit(word) and word != "1000"))
}

fn starts_with_a_unit(cell: Str) -> Bool {
  words_of(cell).first() is some(word) and mentions_a_unit(word)
}
