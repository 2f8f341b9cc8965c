// How fast the real balloon climbed. Only the middle of the climb is timed, from end to end, so
// that a wait, a float, the way home and jitter in between are all left out.
import ./track { Reading }

// Positions in a list of readings. The climb is timed between `from` and `to`.
data Climb { bottom: Size, from: Size, to: Size, top: Size }

// In meters a second.
pub fn rate_of(readings: [Reading]) -> F64? {
  climb = try find_climb(readings)
  (from, to) = (readings[climb.from], readings[climb.to])
  if to.time == from.time { return none }
  F64(to.height - from.height) / F64(to.time - from.time)
}

// The top is the highest reading, and the earliest if there's a tie.
spec fn is_top(readings: [Reading], top: Int) -> Bool {
  0 <= top < readings.size
    and every at in 0..top { readings[at].height < readings[top].height }
    and every at in top..readings.size { readings[at].height <= readings[top].height }
}

spec fn is_climb(readings: [Reading], climb: Climb) -> Bool {
  Climb { bottom, from, to, top } = climb
  if not (bottom <= from < to <= top and is_top(readings, top)) { return false }
  (low, high) = (readings[bottom].height, readings[top].height)
  every at in 0..top { low <= readings[at].height }
    // `from` is the last reading before the top that's in the lowest tenth.
    and 10 * readings[from].height <= 9 * low + high
    and every at in from + 1..top { 10 * readings[at].height > 9 * low + high }
    // `to` is the first after that in the highest tenth.
    and 10 * readings[to].height >= low + 9 * high
    and every at in from + 1..to { 10 * readings[at].height < low + 9 * high }
}

fn find_climb(readings: [Reading]) -> Climb? {
  claim (result is none) == (readings.is_empty() or is_top(readings, 0))
  claim if result is some(climb) { is_climb(readings, climb) }

  heights = readings.map(reading => reading.height)
  high = try heights.max()
  top = heights.find(high) else panic("it's one of them")
  low = try heights[..top].min()
  bottom = heights.find(low) else panic("it's one of them")
  from = heights[..top].find_last_where(height => (height - low) * 10 <= high - low)
    else panic("the bottom is in the lowest tenth")
  steps = heights[from..].find_where(height => (high - height) * 10 <= high - low)
    else panic("the top is in the highest tenth")
  Climb { bottom, from, to: from + steps, top }
}

// Whatever follows the top, the rate is the same as if the readings had stopped there.
pub proof fn nothing_after_the_top_counts(readings: [Reading], top: Int) {
  require is_top(readings, top)
  claim identical(rate_of(readings), rate_of(readings[..top + 1]))
}
