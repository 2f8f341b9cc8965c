// A balloon's readings, and what two of them show by themselves. pairing.stet judges a whole log.
import ./wind { Wind }

// These limits are far beyond any flight, and are here so that sums can't overflow.
pub type Millimeters = Int where -1_000_000_000_000 <= it <= 1_000_000_000_000
pub type Milliseconds = Int where -10_000_000_000_000 <= it <= 10_000_000_000_000

// No wind or parachute is as fast as the first, so it takes a bad fix. Below the second, a tracker
// is lying on the ground while its fix wanders.
pub const fastest_mm_per_s = 200_000
pub const slowest_mm_per_s = 300

// No balloon rises faster, though one that has burst may fall faster.
pub const fastest_climb_m_per_s = 30

// `line` is where the reading stands in the log.
pub data Reading {
  line: Int = 0,
  time: Milliseconds,
  height: Millimeters,
  east: Millimeters,
  north: Millimeters,
}

// Why two readings in a row say nothing about the wind.
pub table Flaw | reason: Str {
  no_time      | "No time passed"
  jump         | "Too fast to be real"
  resting      | "Barely moving"
  level        | "No change in height"
  bad_height   | "Bad height"
}

// The square of the straight distance between two readings.
pub spec fn squared_gap(from: Reading, to: Reading) -> Int {
  (up, east, north) = (to.height - from.height, to.east - from.east, to.north - from.north)
  up * up + east * east + north * north
}

// Over 200 m/s, which is 200 millimeters a millisecond.
spec fn is_too_fast(from: Reading, to: Reading) -> Bool {
  time = to.time - from.time
  squared_gap(from, to) > 200 * 200 * time * time
}

// Under 0.3 m/s, which is 3 millimeters in 10 milliseconds.
spec fn is_too_slow(from: Reading, to: Reading) -> Bool {
  time = to.time - from.time
  10 * 10 * squared_gap(from, to) < 3 * 3 * time * time
}

// Whether two readings could measure a wind, going by those two alone.
pub spec fn is_plausible(from: Reading, to: Reading) -> Bool {
  from.time < to.time
    and from.height != to.height
    and not is_too_fast(from, to)
    and not is_too_slow(from, to)
}

// The flaw that two readings show by themselves. Finding a bad height takes their neighbors too.
pub fn flaw_between(from: Reading, to: Reading) -> Flaw? {
  claim never panics
  claim (result is none) == is_plausible(from, to)

  // The reason that's given is a true one.
  claim if result is some(flaw) {
    match flaw {
      :no_time => to.time <= from.time
      :jump => from.time < to.time and is_too_fast(from, to)
      :resting => from.time < to.time and is_too_slow(from, to)
      :level => from.height == to.height
      :bad_height => false
    }
  }

  if to.time <= from.time { return :no_time }

  // Speeds are compared by their squares, in whole numbers, so that the limits are exact.
  gap = squared(to.height - from.height)
    + squared(to.east - from.east)
    + squared(to.north - from.north)
  time = squared(to.time - from.time)
  if gap * squared(1000) > time * squared(fastest_mm_per_s) { return :jump }
  if gap * squared(1000) < time * squared(slowest_mm_per_s) { return :resting }
  if to.height == from.height { return :level }
  none
}

pub fn squared(number: Int) -> i128 { i128(number) * i128(number) }

// Two readings in a row that measure a wind, on the way up or down.
pub data Pair { from: Reading, to: Reading } where from.time < to.time and from.height != to.height

pub fn Pair.low(self) -> Millimeters { min(@from.height, @to.height) }
pub fn Pair.high(self) -> Millimeters { max(@from.height, @to.height) }
pub fn Pair.is_climbing(self) -> Bool { @from.height < @to.height }
pub fn Pair.duration(self) -> Int { @to.time - @from.time }
pub fn Pair.east(self) -> Int { @to.east - @from.east }
pub fn Pair.north(self) -> Int { @to.north - @from.north }

pub fn Pair.wind(self) -> Wind {
  claim result.east == (@to.east - @from.east) * 1000 / (@to.time - @from.time)
  claim result.north == (@to.north - @from.north) * 1000 / (@to.time - @from.time)

  // A bad fix never comes out as a wind of over 200 m/s.
  claim if is_plausible(@from, @to) {
    result.east.abs() <= 200_000 and result.north.abs() <= 200_000
  }

  prove if is_plausible(@from, @to) { (@east() * 1000 / @duration()).abs() <= 200_000 } by {
    part_is_slow_enough(@east(), @duration())
  }

  prove if is_plausible(@from, @to) { (@north() * 1000 / @duration()).abs() <= 200_000 } by {
    part_is_slow_enough(@north(), @duration())
  }

  Wind.of_drift(@east(), @north(), @duration())
}

proof fn part_is_slow_enough(drift: Int, time: Int) {
  require time > 0 and drift * drift <= 200 * 200 * time * time
  claim (drift * 1000 / time).abs() <= 200_000

  prove drift.abs() <= 200 * time
}

// The height that the pair's wind is counted at.
pub fn Pair.middle(self) -> Millimeters {
  claim @low() <= result < @high()
  claim result == (@from.height + @to.height).floor_div(2)

  @low() + (@high() - @low()) / 2
}

pub spec fn is_in_order(readings: [Reading]) -> Bool {
  every later in 0..readings.size {
    every earlier in 0..later { readings[earlier].time <= readings[later].time }
  }
}

pub spec fn have_distinct_times(readings: [Reading]) -> Bool {
  every later in 0..readings.size {
    every earlier in 0..later { readings[earlier].time != readings[later].time }
  }
}
