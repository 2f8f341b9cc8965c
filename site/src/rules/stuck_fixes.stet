// A tracker that loses its fix often goes on sending its last position with a new time.
import ./track { Reading, flaw_between }

spec fn is_same_place(one: Reading, other: Reading) -> Bool {
  one.height == other.height and one.east == other.east and one.north == other.north
}

// Whether the balloon came to the reading at `came` by a usable pair that rose or fell at 1 m/s or
// more, and has been logged nowhere else since.
spec fn flew_in_at(readings: [Reading], came: Int) -> Bool {
  if not (1 <= came < readings.size) { return false }
  (from, to) = (readings[came - 1], readings[came])
  flaw_between(from, to) is none
    and (to.height - from.height).abs() >= to.time - from.time
    and every at in came..readings.size { is_same_place(readings[at], to) }
}

spec fn is_stuck(reading: Reading, earlier: [Reading]) -> Bool {
  any came in 1..earlier.size {
    flew_in_at(earlier, came)
      and is_same_place(reading, earlier[came])
      and reading.time > earlier[came].time
  }
}

pub spec fn has_no_stuck_fix(readings: [Reading]) -> Bool {
  every at in 0..readings.size { not is_stuck(readings[at], readings[..at]) }
}
