// A balloon's readings, and the pairs of them that measure a wind.
import ./rests { is_at_rest, pairs_at_rest }
import ./wind { Wind }

// These limits are far beyond any flight, and are here so that sums can't overflow.
pub type Millimeters = Int where -1_000_000_000_000 <= it <= 1_000_000_000_000
pub type Milliseconds = Int where -10_000_000_000_000 <= it <= 10_000_000_000_000

// In millimeters a second. No wind or parachute is as fast as the first, so it takes a bad fix.
// Below the second, a tracker is lying on the ground while its fix wanders.
pub const fastest_speed = 200_000
pub const slowest_speed = 300

// In meters a second. No balloon rises faster, though one that has burst may fall faster.
pub const fastest_climb = 30

// `line` is where the reading stands in the log.
pub data Reading {
  line: Int = 0,
  time: Milliseconds,
  height: Millimeters,
  east: Millimeters,
  north: Millimeters,
}

// Why two readings in a row say nothing about the wind.
pub table Flaw | reason: Str {
  no_time      | "No time passed"
  jump         | "Too fast to be real"
  resting      | "Barely moving"
  level        | "No change in height"
  bad_height   | "Bad height"
}

// The square of the straight distance between two readings.
pub spec fn squared_gap(from: Reading, to: Reading) -> Int {
  (up, east, north) = (to.height - from.height, to.east - from.east, to.north - from.north)
  up * up + east * east + north * north
}

// Over 200 m/s, which is 200 millimeters a millisecond.
spec fn is_too_fast(from: Reading, to: Reading) -> Bool {
  time = to.time - from.time
  squared_gap(from, to) > 200 * 200 * time * time
}

// Under 0.3 m/s, which is 3 millimeters in 10 milliseconds.
spec fn is_too_slow(from: Reading, to: Reading) -> Bool {
  time = to.time - from.time
  10 * 10 * squared_gap(from, to) < 3 * 3 * time * time
}

// The height changed at over 30 m/s into this reading, and at over 30 m/s the other way out of it.
pub spec fn has_bad_height(readings: [Reading], at: Int) -> Bool {
  if not (0 < at < readings.size - 1) { return false }
  (before, here, after) = (readings[at - 1], readings[at], readings[at + 1])
  (reach_in, reach_out) =
    (30 * (here.time - before.time).abs(), 30 * (after.time - here.time).abs())
  here.height > max(before.height + reach_in, after.height + reach_out)
    or here.height < min(before.height - reach_in, after.height - reach_out)
}

// Whether two readings could measure a wind, going by those two alone.
spec fn is_plausible(from: Reading, to: Reading) -> Bool {
  from.time < to.time
    and from.height != to.height
    and not is_too_fast(from, to)
    and not is_too_slow(from, to)
}

// Whether the reading at `end` makes a usable pair with the one before it.
pub spec fn is_usable(readings: [Reading], end: Int) -> Bool {
  1 <= end < readings.size
    and is_plausible(readings[end - 1], readings[end])
    and not has_bad_height(readings, end - 1)
    and not has_bad_height(readings, end)
    and not is_at_rest(readings, end)
}

// The flaw of the pair that ends at `end`. One that the pair shows by itself comes first, then a
// bad height, and then a rest. `is_resting` comes from `pairs_at_rest`, which finds them all at
// once.
pub fn flaw_at(readings: [Reading], end: Int, is_resting: Bool) -> Flaw? {
  require 1 <= end < readings.size
  proved require is_resting == is_at_rest(readings, end)

  spec is_beside_bad_height = has_bad_height(readings, end - 1) or has_bad_height(readings, end)
  spec otherwise = if is_beside_bad_height { Flaw.bad_height } else { Flaw.resting }
  claim (result is none) == is_usable(readings, end)
  claim if result is some(flaw) {
    flaw == (flaw_between(readings[end - 1], readings[end]) else otherwise)
  }

  if flaw_between(readings[end - 1], readings[end]) is some(flaw) { return flaw }
  if is_spike_or_dip(readings, end - 1) or is_spike_or_dip(readings, end) { return :bad_height }
  if is_resting { :resting } else { none }
}

fn is_spike_or_dip(readings: [Reading], at: Int) -> Bool {
  if at == 0 or at == readings.size - 1 { return false }
  (here, neighbors) = (readings[at], [readings[at - 1], readings[at + 1]])
  neighbors.all(other => is_far_above(here, other))
    or neighbors.all(other => is_far_above(other, here))
}

// Whether one reading is higher than the other by more than a balloon could rise between them.
fn is_far_above(upper: Reading, lower: Reading) -> Bool {
  upper.height - lower.height > fastest_climb * (upper.time - lower.time).abs()
}

// The flaw that two readings show by themselves. Finding a bad height takes their neighbors too.
pub fn flaw_between(from: Reading, to: Reading) -> Flaw? {
  claim never panics
  claim (result is none) == is_plausible(from, to)

  // The reason that's given is a true one.
  claim if result is some(flaw) {
    match flaw {
      :no_time => to.time <= from.time
      :jump => from.time < to.time and is_too_fast(from, to)
      :resting => from.time < to.time and is_too_slow(from, to)
      :level => from.height == to.height
      :bad_height => false
    }
  }

  if to.time <= from.time { return :no_time }

  // Speeds are compared by their squares, in whole numbers, so that the limits are exact.
  gap = squared(to.height - from.height)
    + squared(to.east - from.east)
    + squared(to.north - from.north)
  time = squared(to.time - from.time)
  if gap * squared(1000) > time * squared(fastest_speed) { return :jump }
  if gap * squared(1000) < time * squared(slowest_speed) { return :resting }
  if to.height == from.height { return :level }
  none
}

pub fn squared(number: Int) -> i128 { i128(number) * i128(number) }

// Two readings in a row that measure a wind, on the way up or down.
pub data Pair { from: Reading, to: Reading } where from.time < to.time and from.height != to.height

pub fn Pair.low(self) -> Millimeters { min(@from.height, @to.height) }
pub fn Pair.high(self) -> Millimeters { max(@from.height, @to.height) }
pub fn Pair.is_climbing(self) -> Bool { @from.height < @to.height }
pub fn Pair.duration(self) -> Int { @to.time - @from.time }
pub fn Pair.east(self) -> Int { @to.east - @from.east }
pub fn Pair.north(self) -> Int { @to.north - @from.north }

pub fn Pair.wind(self) -> Wind {
  claim result.east == (@to.east - @from.east) * 1000 / (@to.time - @from.time)
  claim result.north == (@to.north - @from.north) * 1000 / (@to.time - @from.time)

  // A bad fix never comes out as a wind of over 200 m/s.
  claim if is_plausible(@from, @to) {
    result.east.abs() <= 200_000 and result.north.abs() <= 200_000
  }

  prove if is_plausible(@from, @to) { (@east() * 1000 / @duration()).abs() <= 200_000 } by {
    part_is_slow_enough(@east(), @duration())
  }

  prove if is_plausible(@from, @to) { (@north() * 1000 / @duration()).abs() <= 200_000 } by {
    part_is_slow_enough(@north(), @duration())
  }

  Wind.of_drift(@east(), @north(), @duration())
}

proof fn part_is_slow_enough(drift: Int, time: Int) {
  require time > 0 and drift * drift <= 200 * 200 * time * time
  claim (drift * 1000 / time).abs() <= 200_000

  prove drift.abs() <= 200 * time
}

// The height that the pair's wind is counted at.
pub fn Pair.middle(self) -> Millimeters {
  claim @low() <= result < @high()
  claim result == (@from.height + @to.height).floor_div(2)

  @low() + (@high() - @low()) / 2
}

pub spec fn is_in_order(readings: [Reading]) -> Bool {
  every later in 0..readings.size {
    every earlier in 0..later { readings[earlier].time <= readings[later].time }
  }
}

pub spec fn have_distinct_times(readings: [Reading]) -> Bool {
  every later in 0..readings.size {
    every earlier in 0..later { readings[earlier].time != readings[later].time }
  }
}

// The positions before `end` of the readings that make a usable pair with the one before.
spec fn usable_ends(readings: [Reading], end: Int) -> [Int] {
  require end <= max(readings.size, 1)

  range_list(1, end).filter(at => is_usable(readings, at))
}

spec fn end_at(pairs: [Pair], ends: [Int], readings: [Reading]) -> Bool {
  pairs.size == ends.size and every number, at in ends {
    1 <= at < readings.size
      and pairs[number].from == readings[at - 1]
      and pairs[number].to == readings[at]
  }
}

// Whether these are all of the usable pairs and no others, each once, in the readings' order.
pub spec fn are_the_usable_pairs(pairs: [Pair], readings: [Reading]) -> Bool {
  end_at(pairs, usable_ends(readings, readings.size), readings)
}

// Each pair is over before any later one begins, so no stretch of the flight is counted twice.
pub spec fn follow_one_another(pairs: [Pair]) -> Bool {
  every later in 0..pairs.size {
    every earlier in 0..later { pairs[earlier].to.time <= pairs[later].from.time }
  }
}

// Every two readings in a row that have no flaw, in the log's order.
pub fn usable_pairs(readings: [Reading]) -> List<Pair> {
  proved require is_in_order(readings)
  claim are_the_usable_pairs(result, readings)
  claim follow_one_another(result)
  claim every pair in result { readings.has(pair.from) and readings.has(pair.to) }
  claim every pair in result { flaw_between(pair.from, pair.to) is none }
  claim result.size == range_list(1, readings.size).count(at => is_usable(readings, at))
  claim every at in 1..readings.size {
    not is_usable(readings, at) or result.has(Pair { from: readings[at - 1], to: readings[at] })
  }

  at_rest = pairs_at_rest(readings)
  var pairs = List<Pair>()
  for at in 1..readings.size {
    invariant end_at(pairs, usable_ends(readings, at), readings)

    (from, to) = (readings[at - 1], readings[at])
    if flaw_at(readings, at, at_rest[at]) is none { pairs.push(Pair { from, to }) }
  }

  pairs
}
