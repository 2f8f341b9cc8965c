// A balloon's readings, and the pairs of them that measure a wind.
import ./wind { Wind }

// These limits are far beyond any flight, and are here so that sums can't overflow.
pub type Millimeters = Int where -1_000_000_000_000 <= it <= 1_000_000_000_000
pub type Milliseconds = Int where -10_000_000_000_000 <= it <= 10_000_000_000_000

// In meters a second. No wind or parachute is as fast as the first, so it takes a bad fix. Below
// the second, a tracker is lying on the ground while its fix wanders.
pub const fastest_speed = 200.0
pub const slowest_speed = 0.3

// `line` is where the reading stands in the log.
pub data Reading {
  line: Int = 0,
  time: Milliseconds,
  height: Millimeters,
  east: Millimeters,
  north: Millimeters,
}

// Why two readings in a row say nothing about the wind.
pub table Flaw | reason: Str {
  no_time      | "No time passed"
  jump         | "Too fast to be real"
  resting      | "Barely moving"
  level        | "No change in height"
}

pub fn flaw_between(from: Reading, to: Reading) -> Flaw? {
  claim if result is none { from.time < to.time and from.height != to.height }

  if to.time <= from.time { return :no_time }
  drift = F64(to.east - from.east).hypot(F64(to.north - from.north))
  speed = drift.hypot(F64(to.height - from.height)) / F64(to.time - from.time)
  if speed > fastest_speed { return :jump }
  if speed < slowest_speed { return :resting }
  if to.height == from.height { return :level }
  none
}

// Two readings in a row that measure a wind, on the way up or down.
pub data Pair { from: Reading, to: Reading } where from.time < to.time and from.height != to.height

pub fn Pair.low(self) -> Millimeters { min(@from.height, @to.height) }
pub fn Pair.high(self) -> Millimeters { max(@from.height, @to.height) }
pub fn Pair.is_climbing(self) -> Bool { @from.height < @to.height }
pub fn Pair.duration(self) -> Int { @to.time - @from.time }
pub fn Pair.east(self) -> Int { @to.east - @from.east }
pub fn Pair.north(self) -> Int { @to.north - @from.north }
pub fn Pair.wind(self) -> Wind { Wind.of_drift(@east(), @north(), @duration()) }

// The height that the pair's wind is counted at.
pub fn Pair.middle(self) -> Millimeters {
  claim @low() <= result < @high()

  @low() + (@high() - @low()) / 2
}

// Every two readings in a row that have no flaw, in the log's order.
pub fn usable_pairs(readings: [Reading]) -> List<Pair> {
  claim every pair in result { readings.has(pair.from) and readings.has(pair.to) }
  claim every pair in result { flaw_between(pair.from, pair.to) is none }
  claim result.size == range_list(1, readings.size)
    .count(at => flaw_between(readings[at - 1], readings[at]) is none)
  claim every at in 1..readings.size {
    flaw_between(readings[at - 1], readings[at]) is not none
      or result.has(Pair { from: readings[at - 1], to: readings[at] })
  }

  var pairs = List<Pair>()
  for at in 1..readings.size {
    (from, to) = (readings[at - 1], readings[at])
    if flaw_between(from, to) is none { pairs.push(Pair { from, to }) }
  }

  pairs
}
