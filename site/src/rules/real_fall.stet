// How fast the real balloon fell.
import ./air
import ./path { meters }
import ./track { Reading }

// In meters a second. A figure outside these isn't that of a parachute.
pub const slowest_fall = 1.0
pub const fastest_fall = 30.0

// Positions in a list of readings. The fall is timed between them.
data Timing { from: Size, to: Size }

// The fall rate that would take just as long as the real fall did, in meters a second.
pub fn rate_of(readings: [Reading]) -> F64? {
  claim is_rate_of(readings, result)

  // People set the slider by this, and search by it, so it's always a rate that a fall could have.
  claim if result is some(rate) { 1.0 <= rate <= 30.0 }

  timing = try find_timing(readings)
  (from, to) = (readings[timing.from], readings[timing.to])
  rate = air.fall_depth(meters(to.height), meters(from.height)) * 1000.0 / F64(to.time - from.time)
  if slowest_fall <= rate <= fastest_fall { rate } else { none }
}

// The sky reaches from the lowest of the readings to the highest.
spec fn is_in_highest_tenth(readings: [Reading], at: Int) -> Bool {
  heights = readings.map(reading => reading.height)
  10 * heights[at] >= (heights.min() else 0) + 9 * (heights.max() else 0)
}

spec fn is_in_lowest_tenth(readings: [Reading], at: Int) -> Bool {
  heights = readings.map(reading => reading.height)
  10 * heights[at] <= 9 * (heights.min() else 0) + (heights.max() else 0)
}

spec fn has_no_fall(readings: [Reading]) -> Bool {
  readings.is_empty() or is_in_highest_tenth(readings, readings.size - 1)
}

spec fn is_timing(readings: [Reading], timing: Timing) -> Bool {
  Timing { from, to } = timing
  from < to < readings.size
    // `from` is the last reading in the highest tenth.
    and is_in_highest_tenth(readings, from)
    and every at in from + 1..readings.size { not is_in_highest_tenth(readings, at) }
    // `to` is the first after that in the lowest tenth, or else the last of all.
    and (is_in_lowest_tenth(readings, to) or to == readings.size - 1)
    and every at in from + 1..to { not is_in_lowest_tenth(readings, at) }
}

pub spec fn is_rate_of(readings: [Reading], rate: F64?) -> Bool {
  if has_no_fall(readings) { return rate is none }
  any timing: Timing {
    is_timing(readings, timing) and is_timed(readings[timing.from], readings[timing.to], rate)
  }
}

spec fn is_timed(from: Reading, to: Reading, rate: F64?) -> Bool {
  depth = air.fall_depth(meters(to.height), meters(from.height))
  figure = depth * 1000.0 / F64(to.time - from.time)
  if 1.0 <= figure <= 30.0 { identical(rate, some(figure)) } else { rate is none }
}

fn find_timing(readings: [Reading]) -> Timing? {
  claim (result is none) == has_no_fall(readings)
  claim if result is some(timing) { is_timing(readings, timing) }

  heights = readings.map(reading => reading.height)
  (low, high) = (try heights.min(), try heights.max())
  from = heights.find_last_where(height => (high - height) * 10 <= high - low)
    else panic("the top is in the highest tenth")
  if from == heights.size - 1 { return none }
  steps = heights[from + 1..].find_where(height => (height - low) * 10 <= high - low)
    else return Timing { from, to: heights.size - 1 }
  Timing { from, to: from + 1 + steps }
}
