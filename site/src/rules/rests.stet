// A tracker that lies on the ground measures no wind, though its fix goes on wandering.
import ./track { Reading, squared_gap }

// Whether `last` is the first reading that's at least two minutes later than `first`.
spec fn is_run(readings: [Reading], first: Int, last: Int) -> Bool {
  0 <= first < last < readings.size
    and readings[last].time >= readings[first].time + 120_000
    and every at in first..last { readings[at].time < readings[first].time + 120_000 }
}

// A run whose readings are all within 30 m of its first.
pub spec fn is_rest(readings: [Reading], first: Int, last: Int) -> Bool {
  is_run(readings, first, last) and every at in first..=last {
    squared_gap(readings[first], readings[at]) <= 30_000 * 30_000
  }
}
