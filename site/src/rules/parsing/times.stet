// Reads a time, whether it's a date, a time on a clock or a plain number.
import time
import ../days { Days }
import ../track { Milliseconds }
import ./columns { Column }

pub data WrittenTime { time: Milliseconds, has_minus_sign: Bool }

// A minus sign belongs to the whole time. Only a clock time without one is put on a day.
pub fn time_in(cell: Str, column: Column, calendar: Days) -> WrittenTime? {
  has_minus_sign = cell.starts_with("-")
  unsigned = if has_minus_sign { cell[1..] } else { cell.trim_prefix("+") }
  milliseconds = if time.parse(cell) is some(moment) {
    moment.ms()
  } else if clock_time(unsigned) is some(on_clock) {
    if has_minus_sign { -on_clock } else { calendar.place(on_clock) }
  } else {
    try column.amount_in(cell)
  }

  WrittenTime { time: try Milliseconds.of(milliseconds), has_minus_sign }
}

// Reads h:mm:ss, with no sign. A time with only two parts is refused, since it could be hours or
// minutes.
fn clock_time(cell: Str) -> Int? {
  if cell.has('-') or cell.starts_with("+") { return none }
  [hour, minute, second] = cell.split(':').list() else return none
  (hours, minutes, seconds) = (try hour.to_int(), try minute.to_int(), try second.to_float())
  if not (0 <= hours < 10_000 and 0 <= minutes < 60 and 0.0 <= seconds < 60.0) { return none }
  (hours * 60 + minutes) * 60_000 + try (seconds * 1000.0).round().to_int()
}
