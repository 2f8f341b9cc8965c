import ./helpers { Stretch, calm_plan, climb_through, flock_through, reading }
import ./pairing { usable_pairs }
import ./path { meters, point_of }
import ./timeline { climb_time, duration, trails_at }
import ./wind { Tolerance }

test "at the real climb rate, the typical balloon retraces the log" {
  readings = [reading(0, 100, 0, 0), reading(100, 600, 300, -400), reading(300, 1600, -100, 800)]
  flock = release(Sky(usable_pairs(readings), 0), readings[0], calm_plan)
  expect flock.typical.climb == readings.map(point_of)
}

test "half the climb rate drifts twice as far, however the layers are merged" {
  flock = flock_through([2, 5, 20], Plan { climb_rate: 25 }, tolerance: each(0, 30, 200))
  expect flock.typical.burst() == Point { east: 5400.0, height: 1500.0 }
  expect climb_time(flock, flock.typical) == 600_000
}

test "a launch partway up a layer meets only the wind above it" {
  sky = Sky(usable_pairs(climb_through([30, 2, 10])), 0)
  flock = release(sky, reading(0, 750, 40, 7), calm_plan)
  expect flock.typical.burst() == Point { east: 40.0 + 100.0 + 1000.0, north: 7.0, height: 1500.0 }
}

test "each balloon climbs within a fifth of the planned rate, and drifts to match" {
  flock = flock_through([2, 10], calm_plan)
  expect flock.balloons.all(balloon => 4000 <= balloon.climb_rate <= 6000)
  expect flock.balloons.all(
    balloon => balloon.burst().east.is_near(6e6 / F64(balloon.climb_rate), 0.001)
  )
  drifts = flock.balloons.map(balloon => balloon.burst().east).sorted()
  expect drifts[50] < 1100.0 and drifts[949] > 1350.0
}

test "every gust is a wind that was measured, and a longer pair's comes up more often" {
  readings = [reading(0, 0, 0, 0), reading(300, 1500, 600, 0), reading(400, 2000, 1000, 0)]
  flock = release(Sky(usable_pairs(readings), 30), readings[0], Plan { climb_rate: 50 })
  winds = flock.balloons.map(
    balloon => (balloon.burst().east * F64(balloon.climb_rate) / 2e6).round_to(6)
  )
  expect winds.all(speed => speed == 2.0 or speed == 4.0)
  expect 700 < winds.count(speed => speed == 2.0) < 800
}

test "a path through hundreds of layers has few corners, but loses no drift" {
  flock = flock_through(List.filled_by(300, at => at % 2 * 10), calm_plan)
  expect flock.typical.climb.size < 100
  expect flock.typical.burst() == Point { east: 150_000.0, height: 150_000.0 }
}

test "corners are at most a 48th of the climb apart, except at the two ends of a thick layer" {
  // Of 4,800 m, only the middle third is one layer. The others are 25 m deep.
  heights = List.filled_by(65, at => at * 25) + List.filled_by(65, at => 3200 + at * 25)
  readings = List.filled_by(130, at => reading(heights[at] / 5, heights[at], at % 2 * 80, 0))
  flock = release(Sky(usable_pairs(readings), 0), readings[0], calm_plan)
  expect flock.typical.climb == readings.filter(each => each.height % 100_000 == 0).map(point_of)
}

fn climb_rates_of(flock: Flock) -> List<Int> { flock.balloons.map(balloon => balloon.climb_rate) }
fn fall_rates_of(flock: Flock) -> List<Int> { flock.balloons.map(balloon => balloon.fall_rate) }

test "a change of layers or of gusts leaves each balloon's rates alone" {
  gusty = flock_through([2, 4], Plan { climb_rate: 50 }, tolerance: 30)
  expect climb_rates_of(gusty) == climb_rates_of(flock_through([2, 4], calm_plan))
  expect fall_rates_of(gusty) == fall_rates_of(flock_through([2, 4], calm_plan))
}

test "a fresh flock has new rates, and new gusts too" {
  flocks = [0, 1].map(seed => flock_through([0, 2], Plan { climb_rate: 50, seed }, tolerance: 30))
  becalmed = flocks.map(flock => flock.balloons.map(each => each.burst().east == 0.0))
  expect climb_rates_of(flocks[0]) != climb_rates_of(flocks[1])
  expect fall_rates_of(flocks[0]) != fall_rates_of(flocks[1])
  expect becalmed[0] != becalmed[1]
}

test "a launch at the very top goes nowhere" {
  sky = Sky(usable_pairs(climb_through([2, 10])), 0)
  flock = release(sky, reading(0, 1000, 40, 7), Plan { climb_rate: 50 })
  expect flock.landings().all(end => end == Point { east: 40.0, north: 7.0, height: 1000.0 })
  expect duration(flock) == 0
}

test "at its own rate, any steady climb ends where its log does" (
  first: Stretch,
  others: [Stretch],
  climb_rate: ClimbRate,
  tolerance: Tolerance,
) {
  var readings: List<Reading> = [reading(0, 120, -30, 45)]
  for stretch in [first] + others {
    last = readings[readings.size - 1]
    readings.push(Reading {
      time: last.time + stretch.seconds * 1000,
      height: last.height + stretch.seconds * climb_rate * 100,
      east: last.east + stretch.seconds * Int(stretch.east) * 1000,
      north: last.north + stretch.seconds * Int(stretch.north) * 1000,
    })
  }

  flock = release(Sky(usable_pairs(readings), tolerance), readings[0], Plan { climb_rate })

  // A layer's wind is cut to whole millimeters a second, so up to a millimeter is lost each second.
  end = readings[readings.size - 1]
  (miss, allowed) = (flock.typical.burst() - point_of(end), meters(end.time / 1000))
  expect miss.east.abs() <= allowed and miss.north.abs() <= allowed and miss.height == 0.0
}

test "each balloon falls within a fifth of the planned rate, whatever its climb was" {
  readings = [reading(0, 0, 0, 0), reading(2400, 12_000, 24_000, 0)]
  flock = release(Sky(usable_pairs(readings), 60), readings[0], Plan { climb_rate: 50 })
  expect flock.landings().all(landing => 34_400.0 < landing.east < 51_700.0)

  rates = fall_rates_of(flock).sorted()
  expect 4000 <= rates[0] < 4200 and 5800 < rates[999] <= 6000
  expect 450
    < flock.balloons.count(each => (each.climb_rate < 5000) == (each.fall_rate < 5000))
    < 550
}

test "gusts are drawn afresh for the fall, and the typical balloon has none" {
  flock = flock_through([0, 2], Plan { climb_rate: 50 }, tolerance: 30)
  expect (flock.typical.landing().east - flock.typical.burst().east).round() == 194.0

  calms = flock.balloons.map(
    balloon => (balloon.burst().east == 0.0, balloon.landing().east == balloon.burst().east)
  )
  wanted = (each(false, true), each(false, true))
  expect 200 < calms.count(calm => calm == wanted) < 300
}

test "a fall through hundreds of layers has few corners, but loses no drift" {
  flock = flock_through(List.filled_by(300, at => at % 2 * 10), calm_plan)
  expect flock.typical.fall.size < 100

  // The windy layers, each above a calm one, take 49.278% of the fall's 3,461.87 s.
  expect (flock.typical.landing().east - 150_000.0).is_near(17_059.4, 0.1)
}

test "a burst partway through a layer meets only the wind below it, each way" {
  readings = [reading(0, 0, 0, 0), reading(2400, 12_000, 24_000, 0)]
  plan = Plan { climb_rate: 50, burst_height: 6_000_000 }
  flock = release(Sky(usable_pairs(readings), 60), readings[0], plan)
  expect flock.typical.burst() == Point { east: 12_000.0, height: 6000.0 }
  expect flock.typical.landing().east.is_near(22_141.3, 0.1)
  expect flock.balloons.all(balloon => balloon.burst().height == 6000.0)
  expect flock.landings().all(landing => 18_400.0 < landing.east < 27_700.0)

  // They leave over 840 s, which is seven tenths of this shorter climb.
  expect trails_at(flock, 419_999).size == 500
}

test "a burst one meter into a layer drifts with it for just that meter, each way" {
  flock = flock_through([0, 10], Plan { ..calm_plan, burst_height: 501_000 })
  expect flock.typical.burst() == Point { east: 2.0, height: 501.0 }
  expect flock.typical.landing().east.is_near(2.0 + 1.943, 0.001)
}

test "a burst on a boundary meets none of the layer above" {
  readings = [
    reading(0, 0, 0, 0), reading(2400, 12_000, 24_000, 0), reading(4800, 24_000, 24_000, -24_000),
  ]
  plan = Plan { climb_rate: 50, burst_height: 12_000_000 }
  flock = release(Sky(usable_pairs(readings), 60), readings[0], plan)
  expect trails_at(flock, duration(flock)).all(trail => trail.all(point => point.north == 0.0))
}

test "a burst height that isn't above the launch and below the highest reading changes nothing" {
  sky = Sky(usable_pairs(climb_through([30, 2, 10])), 0)
  (launch, plan) = (reading(0, 750, 40, 7), Plan { climb_rate: 50 })
  height: Millimeters = each(-1000, 749_000, 750_000, 1_500_000, 1_500_001, 30_000_000)
  expect release(sky, launch, Plan { ..plan, burst_height: height }).balloons
    == release(sky, launch, plan).balloons
}

test "the whole climb is the path of the typical balloon that has no burst height" (
  climb_rate: ClimbRate,
) {
  (sky, launch) = (Sky(usable_pairs(climb_through([30, 2, 10])), 0), reading(0, 750, 40, 7))
  expect whole_climb(sky, launch, climb_rate)
    == release(sky, launch, Plan { climb_rate }).typical.climb
}
