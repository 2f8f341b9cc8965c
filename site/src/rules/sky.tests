import random
import ./helpers { climb_through, reading }
import ./pairing { usable_pairs }
import ./track { Reading }

fn bands(readings: [Reading], tolerance: Tolerance = 0) -> List<(Int, Int)> {
  Sky(usable_pairs(readings), tolerance).layers.map(each => (each.bottom / 1000, each.top / 1000))
}

test "on a steady climb, layers meet at the readings" {
  readings = [reading(0, 100, 0, 0), reading(60, 400, 60, 0), reading(120, 1000, 600, 0)]
  expect bands(readings) == [(100, 400), (400, 1000)]
}

test "the layers on either side of a bad fix share its heights" {
  readings = [
    reading(0, 0, 0, 0),
    reading(60, 300, 60, 0),
    reading(120, 99_999, 0, 0),
    reading(180, 700, 0, 0),
    reading(240, 1200, 600, 0),
  ]
  expect bands(readings) == [(0, 500), (500, 1200)]
}

test "the way down can reach below the launch" {
  readings = [reading(0, 500, 0, 0), reading(60, 900, 60, 0), reading(120, 100, 600, 0)]
  expect bands(readings) == [(100, 700), (700, 900)]
}

test "pairs at the same height share a layer, and the longer one counts for more" {
  readings = [reading(0, 0, 0, 0), reading(90, 400, 90, 0), reading(120, 0, 360, 0)]
  sky = Sky(usable_pairs(readings), 0)
  expect sky.layers.map(each => (each.pairs().size, each.wind.east)) == [(2, 3000)]
}

test "neighbors merge once the tolerance reaches their difference" {
  readings = climb_through([2, 5, 20])
  expect bands(readings, tolerance: 29) == [(0, 500), (500, 1000), (1000, 1500)]
  expect bands(readings, tolerance: 30) == [(0, 1000), (1000, 1500)]
  expect bands(readings, tolerance: 164) == [(0, 1000), (1000, 1500)]
  expect bands(readings, tolerance: 165) == [(0, 1500)]
}

test "equal winds merge at no tolerance, but only if they're neighbors" {
  expect bands(climb_through([4, 4, 9, 4])) == [(0, 1000), (1000, 1500), (1500, 2000)]
}

test "a layer that could join either neighbor joins the closer one" {
  expect bands(climb_through([0, 3, 4]), tolerance: 30) == [(0, 500), (500, 1500)]
}

test "there's no layer above the highest reading or below the lowest" {
  sky = Sky(usable_pairs(climb_through([2, 9])), 0)
  heights = [-1, 0, 499_999, 500_000, 1_000_000, 1_000_001]
  expect heights.map(height => sky.layer_at(height)) == [none, 0, 0, 1, 1, none]
}

data Move { seconds: u8, up: i8, east: i8, north: i8 }

fn wander(moves: [Move]) -> List<Reading> {
  List.filled_by(moves.size + 1, at => {
    made = moves[..at]
    (east, north) = (made.sum(move => Int(move.east)), made.sum(move => Int(move.north)))
    reading(made.sum(move => Int(move.seconds)), made.sum(move => Int(move.up)), east, north)
  })
}

test "a wider tolerance only removes boundaries" (moves: [Move], one: Tolerance, other: Tolerance) {
  readings = wander(moves)
  if usable_pairs(readings).is_empty() { return }
  tops = bands(readings, tolerance: min(one, other)).map(band => band.1)
  expect bands(readings, tolerance: max(one, other)).all(band => tops.has(band.1))
}

test "any track's pairs are each in exactly one layer" (moves: [Move], tolerance: Tolerance) {
  pairs = usable_pairs(wander(moves))
  if pairs.is_empty() { return }
  sky = Sky(pairs, tolerance)
  for pair in pairs { expect sky.layers.count(each => each.pairs().has(pair)) == 1 }
}

fn plain_wind(pairs: [Pair]) -> (Int, Int) {
  time = pairs.sum(pair => pair.to.time - pair.from.time)
  east = pairs.sum(pair => pair.to.east - pair.from.east)
  north = pairs.sum(pair => pair.to.north - pair.from.north)
  (east * 1000 / time, north * 1000 / time)
}

// Starts with a group at each height. At each tenth of a meter a second up to the tolerance, it
// merges the lowest two that are that close, and looks again from the ground.
fn plain_groups(pairs: [Pair], tolerance: Tolerance) -> List<List<Pair>> {
  var groups = List<List<Pair>>()
  for height in Set.of(pairs.map(pair => pair.middle()).sorted()) {
    groups.push(pairs.filter(pair => pair.middle() == height))
  }

  for tenths in 0..=tolerance {
    var at = 1
    while at < groups.size {
      (lower, upper) = (plain_wind(groups[at - 1]), plain_wind(groups[at]))
      if (lower.0 - upper.0).pow(2) + (lower.1 - upper.1).pow(2) <= (tenths * 100).pow(2) {
        absorbed = groups.remove(at)
        groups[at - 1] += absorbed
        at = 1
      } else {
        at += 1
      }
    }
  }

  groups
}

fn groups_in(sky: Sky) -> List<List<Pair>> { sky.layers.map(each => copy each.pairs()) }

test "layers merge in the order that a plain version merges them" (
  moves: [Move],
  tolerance: Tolerance,
) {
  // A move of about ten seconds has a wind that's often within reach of its neighbors'.
  pairs = usable_pairs(wander(moves.map(move => Move { ..move, seconds: 8 + move.seconds % 5 })))
  if pairs.is_empty() { return }
  expect groups_in(Sky(pairs, tolerance)) == plain_groups(pairs, tolerance)
}

// Generated tolerances lean toward 0 and 200, where the order hardly matters, so this adds three.
test "a long, noisy climb merges as the plain version does" (seed: Int, drawn: Tolerance) {
  var luck = random.new(seed)
  pairs = usable_pairs(climb_through(List.filled_by(40, _ => luck.below(30))))
  for tolerance in [Int(drawn), 60, 100, 140] {
    expect groups_in(Sky(pairs, tolerance)) == plain_groups(pairs, tolerance)
  }
}

// About as many pairs as the largest log has, a second apart. Drifts are in millimeters.
fn longest_climb(drift_in: fn(Int) -> Int) -> List<Pair> {
  var readings: List<Reading> = [reading(0, 0, 0, 0)], east = 0
  for second in 1..=150_000 {
    east += drift_in(second)
    readings.push(Reading { time: second * 1000, height: second * 1000, east, north: 0 })
  }

  usable_pairs(readings)
}

test "a merge that runs from the top of a long log to the ground is quick" {
  set_time_limit(30s)
  pairs = longest_climb(second => if second == 150_000 { 10_000 } else { 9000 + second % 2 * 2000 })
  expect Sky(pairs, 60).layers.size == 1
}

test "merging a long log is quick, wherever it starts and whichever way it spreads" {
  set_time_limit(30s)
  (start, widening) = (each(1, 1000, 75_000, 149_000), each(0, 1))

  // The wind flickers about 10 m/s, which it only has at `start`.
  pairs = longest_climb(second => {
    flicker = if second == start { 0 } else { 1000 + widening * (second - start).abs() / 100 }
    10_000 + if second % 2 == 0 { flicker } else { -flicker }
  })

  expect Sky(pairs, 60).layers.size == 1
}
