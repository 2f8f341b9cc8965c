// Reads a balloon's log from CSV, or from rows that were copied out of a spreadsheet.
import csv
import time
import ../days { Days }
import ../flight_log { FlightLog, SkippedLine }
import ../logbook { Logbook }
import ../track { Millimeters, Milliseconds, Reading }
import ./columns { Column, Quantity }

// Why none of a log can be used.
pub type Problem =
  | empty
  | not_csv(line: Size)
  | rival_headings(one: Size, other: Size)
  | missing_column(Quantity)
  | repeated_column(Quantity)
  | shared_column
  | unknown_unit(Quantity)
  | stray_units(line: Size)
  | no_pairs(skipped: List<SkippedLine>, has_headings: Bool)

pub fn Problem.message(self) -> Text {
  match self {
    :empty => "The log is empty."
    :not_csv(line) => "Line {line} can't be split into cells. Check its quotation marks."
    :rival_headings(one, other) => "Lines {one} and {other} both look like headings. Delete one."
    :missing_column(quantity) => "No column is headed “{quantity.name}”."
    :repeated_column(quantity) => "Several columns could be “{quantity.name}”. Rename all but one."
    :shared_column => "Time, height, east and north each need a column of their own."
    :unknown_unit(:time) => "The unit of “time” isn't known. Use ms, s, min or h."
    :unknown_unit(quantity) => "The unit of “{quantity.name}” isn't known. Use m, km, ft or mi."
    :stray_units(line) =>
      "Line {line} looks like units. Put those in one row, just under the headings."
    :no_pairs([first, ..], _) => "No wind can be measured. On line {first.line}, {first.reason}."
    :no_pairs(_, _) =>
      "No wind can be measured. That takes two readings of a balloon going up or down."
  }
}

data Row { line: Size, cells: List<Text> } where cells.size > 0

fn Row.is_comment(self) -> Bool { @cells[0].starts_with("#") }
fn Row.filled(self) -> Int { @cells.count(cell => not cell.is_empty()) }
fn Row.looks_like_a_reading(self) -> Bool { @figures() >= 4 and not @is_comment() }

fn Row.has_room_for_headings(self) -> Bool { @filled() - @figures() >= 4 }
fn Row.could_be_headings(self) -> Bool { @has_room_for_headings() and not @is_remark() }
fn Row.is_like_headings(self) -> Bool { @cells.any(cell => columns.is_like_a_heading(cell)) }

// A comment that's written as headings are isn't a remark, and neither is a list of columns. But
// "max height 30 km" is no part of such a list.
fn Row.is_remark(self) -> Bool {
  if not @is_comment() or @is_like_headings() { return false }
  not @has_room_for_headings()
    or columns.count_named(@cells) < 2
    or @cells.any(cell => columns.states_an_amount(cell))
}

fn Row.figures(self) -> Int { @cells.count(cell => is_figure(cell)) }

// Whether a cell is a number, or starts as a time or a date does.
fn is_figure(cell: Str) -> Bool {
  unsigned = cell.trim_prefix("-").trim_prefix("+")
  (unsigned.size > 0 and unsigned[0].is_digit()) or cell.to_float() is not none
}

// A row gives units if it mentions one, and isn't a bad reading, which has a bare figure in one of
// the four columns. Several words that aren't split into cells are only a note.
fn Row.gives_units(self, headings: [Text]) -> Bool {
  if @is_remark() or (@cells.size == 1 and not columns.is_one_word(@cells[0])) { return false }
  @cells.any(cell => columns.mentions_a_unit(cell))
    and not columns.all_named(headings).any(column => {
      @cells.get(column.at) is some(cell) and is_figure(cell) and not columns.mentions_a_unit(cell)
    })
}

// Out of its place, a row has to be written as headings are too, or a title such as "Flight to
// 30 km" would count. It does no harm if it only repeats the headings' own units.
fn Row.has_stray_units(self, headings: [Text]) -> Bool {
  @is_like_headings()
    and @gives_units(headings)
    and columns.all_named(columns.with_units(headings, @cells)) != columns.all_named(headings)
}

const plain_headings: List<Text> = ["time", "height", "east", "north"]

type Layout { width: Size, time: Column, height: Column, east: Column, north: Column }
  // No column is read as two things.
  claim @time.at != @height.at and @time.at != @east.at and @time.at != @north.at
  claim @height.at != @east.at and @height.at != @north.at and @east.at != @north.at

pub fn parse(text: Str) -> FlightLog fails Problem {
  rows = rows_of(text)
  first = rows.first_where(row => not row.is_comment()) else fail Problem.empty
  headings = find_headings(rows)
  units = if headings is some(row) { units_under(row, rows) } else { none }
  names = columns.with_units(headings?.cells else plain_headings, units?.cells else [])
  layout = if headings is none { plain_layout(first.cells) } else { layout_under(names) }

  var book = Logbook(), skipped = List<SkippedLine>()
  for row in rows {
    if row.line == headings?.line or row.line == units?.line { continue }
    if book.readings.is_empty() and row.has_stray_units(names) {
      fail Problem.stray_units(row.line)
    }

    if row.is_comment() { continue }
    reading = layout.reading_in(row, book.calendar) catch SkippedLine(line) {
      is_title = row.line < (headings?.line else 0) and book.readings.is_empty()
      if not is_title { skipped.push(line) }
      continue
    }

    book.add(reading, row.cells[layout.time.at].starts_with("-"))
  }

  has_headings = headings is not none
  FlightLog.of(book, skipped, has_headings) else fail Problem.no_pairs(skipped, has_headings)
}

// Leaves out blank rows.
fn rows_of(text: Str) -> List<Row> {
  separator = csv.guess_separator(text)
  repaired = csv.repair(text, separator, csv.Leniency { quotes: :allow_bare })
  var reader = csv.reader(repaired, separator), rows = List<Row>()
  loop {
    has_row = reader.next() catch error { fail Problem.not_csv(error.line) }
    if not has_row { return rows }

    // Spreadsheets use semicolons in the countries that write a decimal comma.
    cells = reader.row.map(
      cell => "{(if separator == ';' { cell.replace(",", ".") } else { cell }).trim()}"
    )
    if cells.all(cell => cell.is_empty()) { continue }
    rows.push(Row { line: reader.line, cells })
  }
}

// Headings may be among titles, comments and other figures, so this takes the row that names the
// most columns. A tie goes to one that isn't a comment, and then to the last before the readings.
fn find_headings(rows: [Row]) -> Row? {
  var found: read Row? = none, best = (2, false), have_readings_begun = false
  for row in rows {
    named = if row.could_be_headings() { columns.count_named(row.cells) } else { 0 }
    score = (named, not row.is_comment())
    if named < 4 and (have_readings_begun or row.looks_like_a_reading()) {
      if best.0 == 4 { break }
      have_readings_begun = true
    } else if score >= best {
      (found, best) = (row, score)
    } else if named == 4 and found is some(above) {
      // This could be a comment under the headings, or the headings under a title.
      do_agree = row.cells.size == above.cells.size
        and columns.all_named(row.cells) == columns.all_named(above.cells)
      if not do_agree { fail Problem.rival_headings(above.line, row.line) }
    }
  }

  likeliest = found else return unknown_headings(rows)
  if not likeliest.is_comment() { return likeliest }

  // Under a comment, "s,m,m,m" is its units, but "t (s),x (m),y (m),z (m)" is the real headings.
  if units_under(likeliest, rows) is some(units)
      and units.cells.any(cell => columns.starts_with_a_unit(cell)) {
    return likeliest
  }

  below = rows.filter(
    row => row.line > likeliest.line and (not row.is_comment() or row.could_be_headings())
  )
  unknown_headings(below) else likeliest
}

// Headings that aren't understood are still found, so that no order is guessed.
fn unknown_headings(rows: [Row]) -> Row? {
  end = rows.find_where(row => row.looks_like_a_reading()) else rows.size
  rows[..end].last_where(row => {
    not row.is_remark()
      and row.figures() == 0
      and (row.filled() >= 4 or columns.count_named(row.cells) > 0)
  })
}

fn units_under(headings: Row, rows: [Row]) -> Row? {
  next = try rows.first_where(row => {
    row.line > headings.line and (not row.is_comment() or row.gives_units(headings.cells))
  })

  if next.gives_units(headings.cells) { next } else { none }
}

fn layout_under(headings: [Text]) -> Layout {
  (when, height) = (only_column(:time, headings), only_column(:height, headings))
  (east, north) = (only_column(:east, headings), only_column(:north, headings))
  is_shared = [height.at, east.at, north.at].has(when.at)
    or [east.at, north.at].has(height.at)
    or east.at == north.at
  if is_shared { fail Problem.shared_column }
  Layout { width: headings.size, time: when, height, east, north }
}

fn plain_layout(first_row: [Text]) -> Layout {
  Layout { ..layout_under(plain_headings), width: max(first_row.size, 4) }
}

fn only_column(quantity: Quantity, headings: [Text]) -> Column {
  match columns.named(quantity, headings) {
    [] => fail Problem.missing_column(quantity)
    [column] => column
    else => fail Problem.repeated_column(quantity)
  }
}

fn Layout.reading_in(self, row: Row, calendar: Days) -> Reading {
  // A number such as 1,200 pushes the rest of its row into the wrong columns.
  if row.cells.size > @width and row.cells[@width..].any(cell => not cell.is_empty()) {
    fail SkippedLine { line: row.line, reason: "there are too many cells" }
  }

  Reading {
    line: row.line,
    time: row.time(@time, calendar) else fail row.fault(@time),
    height: row.length(@height) else fail row.fault(@height),
    east: row.length(@east) else fail row.fault(@east),
    north: row.length(@north) else fail row.fault(@north),
  }
}

fn Row.fault(self, column: Column) -> SkippedLine {
  cell = @cells.get(column.at) else ""
  wanted = if column.quantity == :time { "a time such as 90 or 10:01:30" } else { "a distance" }
  reason = if cell.is_empty() {
    "“{column.quantity.name}” is missing"
  } else {
    "“{cell.first_bytes(30)}” isn't {wanted}"
  }

  SkippedLine { line: @line, reason }
}

fn Row.amount(self, column: Column) -> Int? {
  number = try (try @cells.get(column.at)).to_float()
  scale = column.scale else fail Problem.unknown_unit(column.quantity)
  (number * scale).round().to_int()
}

fn Row.length(self, column: Column) -> Millimeters? { Millimeters.of(try @amount(column)) }

fn Row.time(self, column: Column, calendar: Days) -> Milliseconds? {
  cell = try @cells.get(column.at)
  if time.parse(cell) is some(moment) { return Milliseconds.of(moment.ms()) }
  if cell.strip_prefix("-") is some(rest) and clock_time(rest) is some(before_launch) {
    return Milliseconds.of(-before_launch)
  }

  on_clock = clock_time(cell.trim_prefix("+")) else return Milliseconds.of(try @amount(column))
  Milliseconds.of(calendar.place(on_clock))
}

// Reads h:mm:ss, with no sign. A time with only two parts is refused, since it could be hours or
// minutes.
fn clock_time(cell: Str) -> Int? {
  if cell.has('-') or cell.starts_with("+") { return none }
  [hour, minute, second] = cell.split(':').list() else return none
  (hours, minutes, seconds) = (try hour.to_int(), try minute.to_int(), try second.to_float())
  if not (0 <= hours < 10_000 and 0 <= minutes < 60 and 0.0 <= seconds < 60.0) { return none }
  (hours * 60 + minutes) * 60_000 + try (seconds * 1000.0).round().to_int()
}
