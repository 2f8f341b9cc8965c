// Reads a balloon's log from CSV, or from rows that were copied out of a spreadsheet.
import ../flight_log { FlightLog, SkippedLine }
import ../logbook { Logbook }
import ./columns
import ./layout { Layout }
import ./problem { Problem }
import ./rows { Row, rows_of }

const plain_headings: List<Text> = ["time", "height", "east", "north"]

fn looks_like_a_reading(row: Row) -> Bool { figures(row) >= 4 and not row.is_comment() }

fn has_room_for_headings(row: Row) -> Bool { row.filled() - figures(row) >= 4 }
fn could_be_headings(row: Row) -> Bool { has_room_for_headings(row) and not is_remark(row) }
fn is_like_headings(row: Row) -> Bool { row.cells.any(cell => columns.is_like_a_heading(cell)) }

// A comment that's written as headings are isn't a remark, and neither is a list of columns. But
// "max height 30 km" is no part of such a list.
fn is_remark(row: Row) -> Bool {
  if not row.is_comment() or is_like_headings(row) { return false }
  not has_room_for_headings(row)
    or columns.count_named(row.cells) < 2
    or row.cells.any(cell => columns.states_an_amount(cell))
}

fn figures(row: Row) -> Int { row.cells.count(cell => is_figure(cell)) }

// Whether a cell is a number, or starts as a time or a date does.
fn is_figure(cell: Str) -> Bool {
  unsigned = cell.trim_prefix("-").trim_prefix("+")
  (unsigned.size > 0 and unsigned[0].is_digit()) or cell.to_float() is not none
}

// A row gives units if it mentions one, and isn't a bad reading, which has a bare figure in one of
// the four columns. Several words that aren't split into cells are only a note.
fn gives_units(row: Row, headings: [Text]) -> Bool {
  if is_remark(row) or (row.cells.size == 1 and not columns.is_one_word(row.cells[0])) {
    return false
  }

  row.cells.any(cell => columns.mentions_a_unit(cell))
    and not columns.all_named(headings).any(column => {
      row.cells.get(column.at) is some(cell)
        and is_figure(cell)
        and not columns.mentions_a_unit(cell)
    })
}

// Out of its place, a row has to be written as headings are too, or a title such as "Flight to
// 30 km" would count. It does no harm if it only repeats the headings' own units.
fn has_stray_units(row: Row, headings: [Text]) -> Bool {
  is_like_headings(row)
    and gives_units(row, headings)
    and columns.all_named(columns.with_units(headings, row.cells)) != columns.all_named(headings)
}

pub fn parse(text: Str) -> FlightLog fails Problem {
  rows = rows_of(text)
  first = rows.first_where(row => not row.is_comment()) else fail Problem.empty
  headings = find_headings(rows)
  units = if headings is some(row) { units_under(row, rows) } else { none }
  names = columns.with_units(headings?.cells else plain_headings, units?.cells else [])
  layout = Layout(names, if headings is none { max(first.cells.size, 4) } else { names.size })

  var book = Logbook(), skipped = List<SkippedLine>()
  for row in rows {
    if row.line == headings?.line or row.line == units?.line { continue }
    if book.readings.is_empty() and has_stray_units(row, names) {
      fail Problem.stray_units(row.line)
    }

    if row.is_comment() { continue }
    entry = layout.entry_in(row, book.calendar) catch SkippedLine(line) {
      is_title = row.line < (headings?.line else 0) and book.readings.is_empty()
      if not is_title { skipped.push(line) }
      continue
    }

    book.add(entry)
  }

  has_headings = headings is not none
  FlightLog.of(book, skipped, has_headings) else fail Problem.no_pairs(skipped, has_headings)
}

// Headings may be among titles, comments and other figures, so this takes the row that names the
// most columns. A tie goes to one that isn't a comment, and then to the last before the readings.
fn find_headings(rows: [Row]) -> Row? {
  var found: read Row? = none, best = (2, false), have_readings_begun = false
  for row in rows {
    named = if could_be_headings(row) { columns.count_named(row.cells) } else { 0 }
    score = (named, not row.is_comment())
    if named < 4 and (have_readings_begun or looks_like_a_reading(row)) {
      if best.0 == 4 { break }
      have_readings_begun = true
    } else if score >= best {
      (found, best) = (row, score)
    } else if named == 4 and found is some(above) {
      // This could be a comment under the headings, or the headings under a title.
      do_agree = row.cells.size == above.cells.size
        and columns.all_named(row.cells) == columns.all_named(above.cells)
      if not do_agree { fail Problem.rival_headings(above.line, row.line) }
    }
  }

  likeliest = found else return unknown_headings(rows)
  if not likeliest.is_comment() { return likeliest }

  // Under a comment, "s,m,m,m" is its units, but "t (s),x (m),y (m),z (m)" is the real headings.
  if units_under(likeliest, rows) is some(units)
      and units.cells.any(cell => columns.starts_with_a_unit(cell)) {
    return likeliest
  }

  below = rows.filter(
    row => row.line > likeliest.line and (not row.is_comment() or could_be_headings(row))
  )
  unknown_headings(below) else likeliest
}

// Headings that aren't understood are still found, so that no order is guessed.
fn unknown_headings(rows: [Row]) -> Row? {
  end = rows.find_where(row => looks_like_a_reading(row)) else rows.size
  rows[..end].last_where(row => {
    not is_remark(row)
      and figures(row) == 0
      and (row.filled() >= 4 or columns.count_named(row.cells) > 0)
  })
}

fn units_under(headings: Row, rows: [Row]) -> Row? {
  next = try rows.first_where(row => {
    row.line > headings.line and (not row.is_comment() or gives_units(row, headings.cells))
  })

  if gives_units(next, headings.cells) { next } else { none }
}
