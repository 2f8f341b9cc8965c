// Which four columns hold a log's readings, and the reading that they give in one row.
import ../days { Days }
import ../flight_log { SkippedLine }
import ../logbook { Entry }
import ../track { Millimeters, Reading }
import ./columns { Column }
import ./problem { Problem }
import ./rows { Row }
import ./times { time_in }
import ./vocabulary { Quantity }

// `width` is the most cells that a row may fill.
pub type Layout { width: Size, time: Column, height: Column, east: Column, north: Column }
  // No column is read as two things.
  claim @time.at != @height.at and @time.at != @east.at and @time.at != @north.at
  claim @height.at != @east.at and @height.at != @north.at and @east.at != @north.at

pub fn Layout.new(headings: [Text], width: Size) -> Layout {
  (time, height) = (only_column(:time, headings), only_column(:height, headings))
  (east, north) = (only_column(:east, headings), only_column(:north, headings))
  is_shared = [height.at, east.at, north.at].has(time.at)
    or [east.at, north.at].has(height.at)
    or east.at == north.at
  if is_shared { fail Problem.shared_column }
  Layout { width, time, height, east, north }
}

fn only_column(quantity: Quantity, headings: [Text]) -> Column {
  match columns.named(quantity, headings) {
    [] => fail Problem.missing_column(quantity)
    [column] => column
    else => fail Problem.repeated_column(quantity)
  }
}

// Fails with a SkippedLine if just this row is bad, and with a Problem if the whole log is.
pub fn Layout.entry_in(self, row: Row, calendar: Days) -> Entry {
  // A number such as 1,200 pushes the rest of its row into the wrong columns.
  if row.cells.size > @width and row.cells[@width..].any(cell => not cell.is_empty()) {
    fail SkippedLine { line: row.line, reason: "there are too many cells" }
  }

  written = time_in(row.cell(@time.at), @time, calendar) else fail fault_in(row, @time)
  reading = Reading {
    line: row.line,
    time: written.time,
    height: length_in(row, @height) else fail fault_in(row, @height),
    east: length_in(row, @east) else fail fault_in(row, @east),
    north: length_in(row, @north) else fail fault_in(row, @north),
  }

  Entry { reading, has_minus_sign: written.has_minus_sign }
}

fn length_in(row: Row, column: Column) -> Millimeters? {
  Millimeters.of(try column.amount_in(row.cell(column.at)))
}

fn fault_in(row: Row, column: Column) -> SkippedLine {
  cell = row.cell(column.at)
  wanted = if column.quantity == :time { "a time such as 90 or 10:01:30" } else { "a distance" }
  reason = if cell.is_empty() {
    "“{column.quantity.name}” is missing"
  } else {
    "“{cell.first_bytes(30)}” isn't {wanted}"
  }

  SkippedLine { line: row.line, reason }
}
