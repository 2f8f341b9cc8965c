// When each of a flock's balloons leaves, bursts and lands, and where it is at any moment. A `time`
// is in milliseconds after the first one left.
import ./air
import ./ascent
import ./descent
import ./flock { Balloon, Flock, is_round_trip }
import ./path { Point, meters }

pub type Stage = waiting | rising | falling | landed

fn stage_of(flock: Flock, balloon: Balloon, time: Int) -> Stage {
  flown = time - balloon.delay
  if flown >= flight_time(flock, balloon) { return :landed }
  if flown < 0 { return :waiting }
  if flown <= climb_time(flock, balloon) { :rising } else { :falling }
}

pub fn height_of(flock: Flock, balloon: Balloon, time: Int) -> Int {
  claim flock.ground <= result <= flock.top

  flown = time - balloon.delay
  match stage_of(flock, balloon, time) {
    :waiting | :landed => flock.ground
    :rising => min(flock.ground + flown * balloon.climb_rate / 1000, flock.top)
    :falling => {
      depth = meters(balloon.fall_rate) * F64(flown - climb_time(flock, balloon)) / 1000.0

      // Only rounding could take this past either end.
      height = air.height_after(meters(flock.top), depth)
      (height * 1000.0).round().to_int_clamped(flock.ground, flock.top)
    }
  }
}

// A balloon never goes back to an earlier stage, or sinks before it has burst at the top.
pub proof fn it_rises_once_and_falls_once(
  flock: Flock,
  balloon: Balloon,
  earlier: Int,
  later: Int,
) {
  require earlier <= later

  claim Int(stage_of(flock, balloon, earlier)) <= Int(stage_of(flock, balloon, later))
  claim if stage_of(flock, balloon, later) is :waiting | :rising {
    height_of(flock, balloon, earlier) <= height_of(flock, balloon, later)
  }

  claim if later == earlier + 1
      and stage_of(flock, balloon, earlier) is not :falling
      and stage_of(flock, balloon, later) is :falling {
    height_of(flock, balloon, earlier) == flock.top
  }
}

pub fn position_of(flock: Flock, balloon: Balloon, time: Int) -> Point {
  proved require is_round_trip(balloon, flock.ground, flock.top)
  claim result.height == meters(height_of(flock, balloon, time))
  claim meters(flock.ground) <= result.height <= meters(flock.top)

  // Once it has landed it drifts no further, however long the others take.
  claim if stage_of(flock, balloon, time) is :landed { identical(result, balloon.landing()) }

  proof path.meters_keep_their_order(flock.ground, height_of(flock, balloon, time))
  proof path.meters_keep_their_order(height_of(flock, balloon, time), flock.top)
  height = meters(height_of(flock, balloon, time))
  match stage_of(flock, balloon, time) {
    :waiting | :rising => ascent.at_height(balloon.climb, height)
    :falling | :landed => descent.at_height(balloon.fall, height)
  }
}

// The way that a balloon has flown, which ends where it is now.
pub fn trail_of(flock: Flock, balloon: Balloon, time: Int) -> List<Point> {
  proved require is_round_trip(balloon, flock.ground, flock.top)
  claim every point in result { meters(flock.ground) <= point.height <= meters(flock.top) }
  claim result.size > 0 and identical(result[result.size - 1], position_of(flock, balloon, time))

  height = meters(height_of(flock, balloon, time))
  match stage_of(flock, balloon, time) {
    :waiting | :rising => ascent.trail_to(balloon.climb, height)
    :falling | :landed => balloon.climb + descent.trail_to(balloon.fall, height)
  }
}

// The trails of the balloons that have left.
pub fn trails_at(flock: Flock, time: Int) -> List<List<Point>> {
  claim result.size == flock.balloons.count(balloon => balloon.delay <= time)
  claim every trail in result {
    every point in trail { meters(flock.ground) <= point.height <= meters(flock.top) }
  }

  var trails = List<List<Point>>()
  for balloon in flock.balloons {
    if balloon.delay <= time { trails.push(trail_of(flock, balloon, time)) }
  }

  trails
}

// Where the balloons that are at one stage have got to.
pub fn places_at(flock: Flock, time: Int, stage: Stage) -> List<Point> {
  var places = List<Point>()
  for balloon in flock.balloons {
    if stage_of(flock, balloon, time) == stage { places.push(position_of(flock, balloon, time)) }
  }

  places
}

pub fn landed_by(flock: Flock, time: Int) -> Int {
  flock.balloons.count(balloon => stage_of(flock, balloon, time) is :landed)
}

// The milliseconds that a balloon takes from its own release to its burst.
pub fn climb_time(flock: Flock, balloon: Balloon) -> Int {
  claim (result - 1) * balloon.climb_rate
    < (flock.top - flock.ground) * 1000
    <= result * balloon.climb_rate

  ((flock.top - flock.ground) * 1000).ceil_div(balloon.climb_rate)
}

// The milliseconds that a balloon takes from its own release to its landing.
pub fn flight_time(flock: Flock, balloon: Balloon) -> Int {
  seconds = air.fall_depth(meters(flock.ground), meters(flock.top)) / meters(balloon.fall_rate)
  climb_time(flock, balloon) + (seconds * 1000.0).ceil().to_int_clamped()
}

// When the last balloon lands.
pub fn duration(flock: Flock) -> Int {
  claim every balloon in flock.balloons { stage_of(flock, balloon, result) is :landed }

  flock.balloons.map(balloon => balloon.delay + flight_time(flock, balloon)).max()
    else panic("it has balloons")
}
