// Where the real balloon's climb began, and how fast it was. Only the middle of the climb is timed,
// from end to end, so that a wait, a float, the way home and jitter in between are all left out.
import ./track { Millimeters, Reading, fastest_climb_m_per_s, is_in_order, squared }

// Positions in a list of readings. The climb is timed between `from` and `to`.
data Climb { bottom: Size, from: Size, to: Size, top: Size }

// In meters a second.
pub fn rate_of(readings: [Reading]) -> F64? {
  claim is_rate_of(readings, result)

  // People set the slider by this, so it's always a rate that a balloon could have. The margin is
  // for the prover, which takes the worst case of the division's rounding.
  claim if is_in_order(readings) and result is some(rate) { 0.0 < rate <= 30.0 + 1e-12 }

  climb = try find_climb(readings)
  (from, to) = (readings[climb.from], readings[climb.to])
  (gained, taken) = (to.height - from.height, to.time - from.time)
  if gained > fastest_climb_m_per_s * taken { return none }
  F64(gained) / F64(taken)
}

// The top is the highest reading, and the earliest if there's a tie.
spec fn is_top(readings: [Reading], top: Int) -> Bool {
  0 <= top < readings.size
    and every at in 0..top { readings[at].height < readings[top].height }
    and every at in top..readings.size { readings[at].height <= readings[top].height }
}

spec fn is_climb(readings: [Reading], climb: Climb) -> Bool {
  Climb { bottom, from, to, top } = climb
  if not (bottom <= from < to <= top and is_top(readings, top)) { return false }
  (low, high) = (readings[bottom].height, readings[top].height)
  every at in 0..top { low <= readings[at].height }
    // `from` is the last reading before the top that's in the lowest tenth.
    and 10 * readings[from].height <= 9 * low + high
    and every at in from + 1..top { 10 * readings[at].height > 9 * low + high }
    // `to` is the first after that in the highest tenth.
    and 10 * readings[to].height >= low + 9 * high
    and every at in from + 1..to { 10 * readings[at].height < low + 9 * high }
}

// A millimeter a millisecond is a meter a second.
pub spec fn is_rate_of(readings: [Reading], rate: F64?) -> Bool {
  if readings.is_empty() or is_top(readings, 0) { return rate is none }
  any climb: Climb {
    is_climb(readings, climb) and is_timed(readings[climb.from], readings[climb.to], rate)
  }
}

spec fn is_timed(from: Reading, to: Reading, rate: F64?) -> Bool {
  (gained, taken) = (to.height - from.height, to.time - from.time)
  if gained > 30 * taken { rate is none } else { identical(rate, some(F64(gained) / F64(taken))) }
}

// The tracker may have been on for the drive there, so this is the reading low in the climb that's
// nearest to the launch site. With no climb it's the site itself, at the lowest height.
pub fn launch_of(readings: [Reading]) -> Reading {
  require readings.size > 0
  claim is_launch_of(readings, result)
  claim any each in readings { result.height == each.height }

  climb = find_climb(readings) else {
    lowest = readings.map(reading => reading.height).min() else panic("there's a reading")
    return Reading { time: 0, height: lowest, east: 0, north: 0 }
  }

  (low, high) = (readings[climb.bottom].height, readings[climb.top].height)
  starts = readings[..climb.top].filter(reading => is_in_lowest_tenth(reading.height, low, high))
  starts.min_by(squared_distance) else panic("the bottom is in the lowest tenth")
}

pub spec fn is_launch_of(readings: [Reading], launch: Reading) -> Bool {
  if is_top(readings, 0) {
    return launch.east == 0
      and launch.north == 0
      and (any each in readings { launch.height == each.height })
      and (every each in readings { launch.height <= each.height })
  }

  any climb: Climb {
    is_climb(readings, climb) and any at in 0..climb.top {
      readings[at] == launch and is_best_start(readings, climb, at)
    }
  }
}

// It's in the lowest tenth, and no other such reading is nearer the launch site, or as near and
// earlier.
spec fn is_best_start(readings: [Reading], climb: Climb, best: Int) -> Bool {
  could_start(readings, climb, best) and every at in 0..readings.size {
    if could_start(readings, climb, at) {
      (ours, theirs) = (squared_distance(readings[best]), squared_distance(readings[at]))
      if at < best { ours < theirs } else { ours <= theirs }
    }
  }
}

spec fn could_start(readings: [Reading], climb: Climb, at: Int) -> Bool {
  Climb { bottom, top, .. } = climb
  0 <= at < top < readings.size
    and bottom < top
    and 10 * readings[at].height <= 9 * readings[bottom].height + readings[top].height
}

// The square of the distance over the ground from the launch site. It's whole, so ties are exact.
fn squared_distance(reading: Reading) -> i128 {
  claim result == reading.east * reading.east + reading.north * reading.north

  squared(reading.east) + squared(reading.north)
}

fn find_climb(readings: [Reading]) -> Climb? {
  claim (result is none) == (readings.is_empty() or is_top(readings, 0))
  claim if result is some(climb) { is_climb(readings, climb) }

  heights = readings.map(reading => reading.height)
  high = try heights.max()
  top = heights.find(high) else panic("it's one of them")
  low = try heights[..top].min()
  bottom = heights.find(low) else panic("it's one of them")
  from = heights[..top].find_last_where(height => is_in_lowest_tenth(height, low, high))
    else panic("the bottom is in the lowest tenth")
  steps = heights[from..].find_where(height => (high - height) * 10 <= high - low)
    else panic("the top is in the highest tenth")
  Climb { bottom, from, to: from + steps, top }
}

fn is_in_lowest_tenth(height: Millimeters, low: Millimeters, high: Millimeters) -> Bool {
  (height - low) * 10 <= high - low
}

// Whatever follows the top, the rate is the same as if the readings had stopped there.
pub proof fn nothing_after_the_top_counts(readings: [Reading], top: Int) {
  require is_top(readings, top)
  claim identical(rate_of(readings), rate_of(readings[..top + 1]))
}

// The rule leaves no choice of figure.
pub proof fn there_is_one_rate(readings: [Reading], one: F64?, other: F64?) {
  require is_rate_of(readings, one) and is_rate_of(readings, other)
  claim identical(one, other)
}

// A balloon that climbs steadily at up to 30 m/s is given its true rate, however unevenly it was
// logged. `speed` is in millimeters a second.
pub proof fn a_steady_climb_gives_its_rate(readings: [Reading], speed: Int) {
  require readings.size >= 2 and 1 <= speed <= 200_000
  require every later in 0..readings.size {
    every earlier in 0..later {
      (from, to) = (readings[earlier], readings[later])
      from.time < to.time and (to.height - from.height) * 1000 == speed * (to.time - from.time)
    }
  }

  claim (rate_of(readings) is none) == (speed > 30_000)
  claim if rate_of(readings) is some(rate) { (rate * 1000.0 - F64(speed)).abs() < 1e-6 }

  if find_climb(readings) is some(climb) {
    (from, to) = (readings[climb.from], readings[climb.to])
    dividing_loses_little(to.height - from.height, to.time - from.time, speed)
  }
}

proof fn dividing_loses_little(gained: Int, taken: Int, speed: Int) {
  require 1 <= gained <= 2_000_000_000_000 and 1 <= taken <= 20_000_000_000_000
  require 1 <= speed <= 200_000 and gained * 1000 == speed * taken
  claim (F64(gained) / F64(taken) * 1000.0 - F64(speed)).abs() < 1e-6
}
