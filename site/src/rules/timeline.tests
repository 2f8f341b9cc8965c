import ./flock { ClimbRate, FallRate, Plan, release }
import ./helpers { Stretch, calm_plan, flock_through, reading }
import ./pairing { usable_pairs }
import ./path { point_of }
import ./sky { Sky }
import ./track { Millimeters, Reading }

test "a balloon waits for its turn, climbs, falls, and drifts no further once it has landed" {
  flock = flock_through([2, 10], calm_plan)
  late = Balloon { ..flock.typical, delay: 50_000 }
  expect position_of(flock, late, 20_000) == Point {}
  expect position_of(flock, late, 200_000) == Point { east: 700.0, height: 750.0 }
  expect trail_of(flock, late, 200_000).map(point => point.east) == [0.0, 200.0, 700.0]
  expect position_of(flock, late, 250_000) == Point { east: 1200.0, height: 1000.0 }

  // It falls for 95.8 s at 10 m/s east, and then for 98.6 s at 2.
  landed = position_of(flock, late, each(444_400, 9_000_000))
  expect landed == late.landing() and (landed.east.round(), landed.height) == (2355.0, 0.0)
}

test "a balloon has a trail once it has left, and the trails finish at the landings" {
  flock = flock_through([2, 10], calm_plan)

  // They leave over 140 s, which is seven tenths of the climb.
  expect [0, 69_999, 140_000].map(time => Int(trails_at(flock, time).size)) == [1, 500, 1000]
  expect trails_at(flock, duration(flock)).map(trail => trail[trail.size - 1]) == flock.landings()
}

test "the flight is over just as the last balloon lands" {
  flock = flock_through([2, 10], Plan { climb_rate: each(10, 37, 100) })
  expect landed_by(flock, 0) == 0
  expect landed_by(flock, duration(flock) - 1) < 1000
  expect landed_by(flock, duration(flock)) == 1000
}

test "between two corners, a balloon moves both east and north with that layer's wind" {
  readings = [reading(0, 100, 10, 20), reading(100, 600, 310, -380), reading(300, 1600, -90, 820)]
  flock = release(Sky(usable_pairs(readings), 0), readings[0], calm_plan)
  expect position_of(flock, flock.typical, 150_000)
    == Point { east: 210.0, north: -80.0, height: 850.0 }
}

test "a fall slows within a layer, and drifts evenly with time" {
  readings = [reading(0, 0, 0, 0), reading(4800, 24_000, 48_000, 0)]
  flock = release(Sky(usable_pairs(readings), 0), readings[0], calm_plan)
  halfway = position_of(flock, flock.typical, 4_800_000 + 865_617)
  expect (halfway.height.round(), halfway.east.round()) == (12_000.0, 48_000.0 + 8656.0)

  trail = trail_of(flock, flock.typical, duration(flock))
  expect trail.any(point => point.height == 12_000.0 and point.east.is_near(halfway.east, 0.1))
}

test "each balloon is shown at one stage, and only those on the ground count as landed" {
  flock = flock_through([2, 10], calm_plan)
  time = each(100_000, 300_000, 450_000)
  expect Stage.all.sum(stage => places_at(flock, time, stage).size) == 1000
  landed = places_at(flock, time, :landed)
  expect landed.size == landed_by(flock, time) and landed.all(place => flock.landings().has(place))
  expect places_at(flock, time, :falling).all(place => place.height > 0.0)
}

type Climb = Int where 1 <= it <= 1800

// The log starts with a drive up to the launch, whose layer no balloon should reach. There are at
// most six layers of 300 m above it, so each has a corner.
test "second by second, a balloon rises once and falls once with the wind where it is" (
  ground: i16,
  first: Stretch,
  others: [Stretch],
  climb_rate: ClimbRate,
  fall_rate: FallRate,
  number: u8,
  burst_above_launch: Climb?,
) {
  launch = reading(100, ground, 0, 0)
  var readings: List<Reading> = [reading(0, Int(ground) - 20, -9000, 0), launch]
  for stretch in [first] + others[..min(others.size, 5)] {
    (last, time) = (readings[readings.size - 1], (10 + stretch.seconds) * 1000)
    readings.push(Reading {
      time: last.time + time,
      height: last.height + 300_000,
      east: last.east + time * Int(stretch.east),
      north: last.north + time * Int(stretch.north),
    })
  }

  sky = Sky(usable_pairs(readings), 0)
  burst_height: Millimeters? = burst_above_launch.map(climb => launch.height + climb * 1000)
  flock = release(sky, launch, Plan { climb_rate, fall_rate, burst_height, has_gusts: false })
  balloon = Balloon { ..flock.balloons[number], delay: 0 }
  (burst, landing) = (climb_time(flock, balloon), flight_time(flock, balloon))
  expect position_of(flock, balloon, 0) == point_of(launch)
  expect height_of(flock, balloon, burst) == min(burst_height else sky.ceiling, sky.ceiling)
  expect position_of(flock, balloon, landing).height == F64(ground)

  // A step ends at the burst, or it could go into a layer and come back out unseen.
  var times: List<Int> = [burst, landing]
  for time in 0..landing by 1000 {
    if time != burst { times.push(time) }
  }

  times.sort()
  for next in 1..times.size {
    (from, to) = (times[next - 1], times[next])
    (before, after) = (position_of(flock, balloon, from), position_of(flock, balloon, to))
    (step, seconds) = (after - before, F64(to - from) / 1000.0)
    thinness = 2.0.pow(max(before.height + after.height, 0.0) / 2.0 / 12_000.0)
    (rise, drop) =
      (meters(balloon.climb_rate) * seconds, meters(balloon.fall_rate) * thinness * seconds)

    // The burst and the landing are timed to a millisecond, which at these speeds is under 0.2 m.
    expect step.distance() <= 182.0 * seconds + 0.2 and -drop - 0.2 <= step.height <= rise + 0.2
    if to <= burst { expect step.height > 0.0 and step.height.is_near(rise, 0.2) }
    if from >= burst {
      expect step.height <= 0.0 and step.height.is_near(-drop, 0.2)
    }

    at = sky.layer_at(height_of(flock, balloon, from)) else panic("it's within the sky")
    if at == sky.layer_at(height_of(flock, balloon, to)) and step.height != 0.0 {
      expect step.east.is_near(meters(sky.layers[at].wind.east) * seconds, 0.2)
      expect step.north.is_near(meters(sky.layers[at].wind.north) * seconds, 0.2)
    }
  }
}

test "a sky at any height has trails that can be drawn" {
  (low, high) = each((-1_000_000_000, 1_000_000_000), (900_000_000, 1_000_000_000))
  readings = [reading(0, low, 0, 0), reading(100_000_000, high, 1_000_000, 0)]
  flock = release(Sky(usable_pairs(readings), 0), readings[0], calm_plan)
  trail = trail_of(flock, flock.typical, duration(flock))
  expect trail.all(point => point.distance().is_finite())
    and trail.last() == flock.typical.landing()
}
