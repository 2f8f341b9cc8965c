// A tracker that loses its fix often goes on sending its last position with a new time.
import ./track { Milliseconds, Reading, flaw_between, have_distinct_times, is_in_order }

// In meters a second, up or down. Any slower, and the tracker may really have come to rest.
const slowest_flight = 1

spec fn is_same_place(one: Reading, other: Reading) -> Bool {
  one.height == other.height and one.east == other.east and one.north == other.north
}

// Whether the balloon came to the reading at `came` by a usable pair that rose or fell at 1 m/s or
// more, and has been logged nowhere else since.
spec fn flew_in_at(readings: [Reading], came: Int) -> Bool {
  if not (1 <= came < readings.size) { return false }
  (from, to) = (readings[came - 1], readings[came])
  flaw_between(from, to) is none
    and (to.height - from.height).abs() >= to.time - from.time
    and every at in came..readings.size { is_same_place(readings[at], to) }
}

spec fn is_stuck(reading: Reading, earlier: [Reading]) -> Bool {
  any came in 1..earlier.size {
    flew_in_at(earlier, came)
      and is_same_place(reading, earlier[came])
      and reading.time > earlier[came].time
  }
}

pub spec fn has_no_stuck_fix(readings: [Reading]) -> Bool {
  every at in 0..readings.size { not is_stuck(readings[at], readings[..at]) }
}

// Each reading is judged as if the stuck fixes before it had never been logged.
pub spec fn those_not_stuck(readings: [Reading]) -> [Reading] {
  last = readings.last() else return []
  earlier = those_not_stuck(readings[..readings.size - 1])
  if is_stuck(last, earlier) { earlier } else { earlier + [last] }
}

pub fn without_stuck_fixes(readings: [Reading]) -> List<Reading> {
  claim result == those_not_stuck(readings)
  claim has_no_stuck_fix(result)
  claim if has_no_stuck_fix(readings) { result == readings }
  claim if is_in_order(readings) { is_in_order(result) }
  claim if have_distinct_times(readings) { have_distinct_times(result) }

  // `arrival` is when the balloon came to where it was last logged, if it flew there.
  var kept = List<Reading>(), arrival: Milliseconds? = none
  for at, reading in readings {
    invariant kept == those_not_stuck(readings[..at]) and has_no_stuck_fix(kept)
    invariant every came in 1..kept.size {
      if flew_in_at(kept, came) { arrival == kept[came].time }
    }

    invariant arrival is none or any came in 1..kept.size { flew_in_at(kept, came) }

    if kept.last() is some(last) {
      if (reading.height, reading.east, reading.north) != (last.height, last.east, last.north) {
        arrival = if is_flying(last, reading) { reading.time } else { none }
      } else if arrival is some(time) and reading.time > time {
        continue
      }
    }

    kept.push(reading)
  }

  kept
}

fn is_flying(from: Reading, to: Reading) -> Bool {
  flaw_between(from, to) is none
    and (to.height - from.height).abs() >= slowest_flight * (to.time - from.time)
}
