// A tracker that lies on the ground measures no wind, though its fix goes on wandering.
import ./track { Reading, is_in_order, squared_gap }

// In milliseconds and millimeters.
pub const shortest_rest = 120_000
pub const furthest_wander = 30_000

// Whether `last` is the first reading that's at least two minutes later than `first`.
spec fn is_run(readings: [Reading], first: Int, last: Int) -> Bool {
  0 <= first < last < readings.size
    and readings[last].time >= readings[first].time + 120_000
    and every at in first..last { readings[at].time < readings[first].time + 120_000 }
}

// A run whose readings are all within 30 m of its first.
pub spec fn is_rest(readings: [Reading], first: Int, last: Int) -> Bool {
  is_run(readings, first, last) and every at in first..=last {
    squared_gap(readings[first], readings[at]) <= 30_000 * 30_000
  }
}

// Whether the pair that ends at `end` is in a rest.
pub spec fn is_at_rest(readings: [Reading], end: Int) -> Bool {
  any first in 0..end {
    any last in end..readings.size { is_rest(readings, first, last) }
  }
}

// Whether every rest that starts from `from` and before `to` is over by the one at `end`.
spec fn are_over_by(readings: [Reading], from: Int, to: Int, end: Int) -> Bool {
  every first in from..to {
    every last in end + 1..readings.size { not is_rest(readings, first, last) }
  }
}

// For each reading, whether the pair that ends there is in a rest.
pub fn pairs_at_rest(readings: [Reading]) -> List<Bool> {
  proved require is_in_order(readings)
  claim result.size == readings.size
  claim every end, is_resting in result { is_resting == is_at_rest(readings, end) }

  // Trying every run would be slow on a long wait, so none is tried until the last rest is over.
  // `rest_end` is the furthest reached by any rest that starts before `untried`.
  var at_rest = List<Bool>(), rest_end = 0, untried = 0, stray = 0
  for end in 0..readings.size {
    invariant at_rest.size == end and 0 <= untried <= end and rest_end >= 0
    invariant rest_end == 0 or any first in 0..untried { is_rest(readings, first, rest_end) }
    invariant are_over_by(readings, 0, untried, rest_end)

    if end > rest_end {
      rest_end = max(rest_end, end_of_latest_rest(readings, untried, end, edit stray) else 0)
      untried = end
    }

    at_rest.push(0 < end <= rest_end)
  }

  at_rest
}

// Of the rests that start from `from` and before `to`, the latest reaches furthest. `stray` is the
// reading that last spoiled a run. It usually spoils the next too, which saves a search.
fn end_of_latest_rest(readings: [Reading], from: Int, to: Int, edit stray: Int) -> Int? {
  proved require is_in_order(readings) and 0 <= from <= to <= readings.size
  claim if result is some(last) {
    any first in from..to { is_rest(readings, first, last) }
  }

  claim are_over_by(readings, from, to, result else 0)

  for first in reverse from..to {
    last = end_of_run(readings, first) else continue
    if first <= stray <= last and has_strayed(readings[first], readings[stray]) { continue }
    stray = last_stray(readings, first, last) else return last
  }

  none
}

fn end_of_run(readings: [Reading], first: Int) -> Int? {
  proved require is_in_order(readings) and 0 <= first < readings.size
  claim every last: Int { is_run(readings, first, last) == (result == some(last)) }

  due = readings[first].time + shortest_rest
  last = readings.partition_point(each => each.time < due)
  if last < readings.size { last } else { none }
}

fn last_stray(readings: [Reading], first: Int, last: Int) -> Int? {
  proved require 0 <= first <= last < readings.size
  claim (result is none) == every at in first..=last {
    squared_gap(readings[first], readings[at]) <= 30_000 * 30_000
  }

  for at in reverse first..=last {
    if has_strayed(readings[first], readings[at]) { return at }
  }

  none
}

fn has_strayed(from: Reading, to: Reading) -> Bool {
  claim result == (squared_gap(from, to) > 30_000 * 30_000)

  (up, east, north) = (to.height - from.height, to.east - from.east, to.north - from.north)

  // The first test keeps the squares from overflowing.
  max(up.abs(), max(east.abs(), north.abs())) > furthest_wander
    or up * up + east * east + north * north > furthest_wander * furthest_wander
}
