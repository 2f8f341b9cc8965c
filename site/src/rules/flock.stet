// The imaginary balloons, and where a sky would carry them.
import random { Rng }
import ./drift { blows_in, is_flown, is_on_the_way, layers_above, place_after }
import ./legs { Leg, bands_of, legs_between }
import ./path { Point, meters, point_of, spans }
import ./sky { Sky, no_gaps_or_overlaps }
import ./track { Millimeters, Reading }
import ./wind { Wind }

pub const flock_size = 1000

// No two balloons are filled alike, so each climbs up to this share faster or slower than planned.
const fill_spread = 0.2

// They're let go one after another, over this share of the time that the planned climb takes.
const release_share = 0.7

// A path has a corner at least this often, however many thin layers it crosses in between.
const corners_wanted = 48.0

// In tenths of a meter a second.
pub type ClimbRate = Int where 10 <= it <= 100

// With gusts, a balloon crosses each layer on the wind of one of that layer's own pairs. Without
// them it gets the layer's average. The seed decides each balloon's luck.
pub data Plan { climb_rate: ClimbRate, has_gusts: Bool = true, seed: Int = 0 }

// `rate` is in millimeters a second, and `delay` in milliseconds.
pub data Balloon { rate: Int, delay: Int, path: List<Point> } where rate > 0 and path.size > 0

pub fn Balloon.end(self) -> Point { @path[@path.size - 1] }

// `steady` is a balloon that climbs at just the planned rate, on each layer's average wind.
pub type Flock {
  pub readonly plan: Plan,
  pub readonly start: Millimeters,
  pub readonly ceiling: Millimeters,
  pub readonly steady: Balloon,
  pub readonly balloons: List<Balloon>,
}
  claim @start <= @ceiling and @balloons.size == 1000
  // Every path goes all the way to the highest reading, and no higher.
  claim spans(@steady.path, @start, @ceiling)
  claim every balloon in @balloons { spans(balloon.path, @start, @ceiling) }

pub fn release(sky: Sky, launch: Reading, plan: Plan) -> Flock {
  require sky.floor <= launch.height <= sky.ceiling
  claim result.start == launch.height and result.ceiling == sky.ceiling

  // The steady balloon climbs at the planned rate, and the others within a fifth of it.
  claim result.steady.rate == plan.climb_rate * 100
  claim every balloon in result.balloons {
    plan.climb_rate * 80 <= balloon.rate <= plan.climb_rate * 120
  }

  // Each balloon goes just where the winds of the layers above the launch would take it.
  spec bands = layers_above(sky, launch.height)
  claim is_flown(result.steady.path, bands, launch, F64(result.steady.rate), false)
  claim every balloon in result.balloons {
    is_flown(balloon.path, bands, launch, F64(balloon.rate), plan.has_gusts)
  }

  legs = legs_between(sky, launch.height, sky.ceiling)
  planned_rate = plan.climb_rate * 100
  release_time = release_share * F64(sky.ceiling - launch.height) * 1000.0 / F64(planned_rate)

  // Gusts have their own numbers, so that a change of layers leaves each balloon's fill alone.
  var fills = random.stream(plan.seed, 0), gusts = random.stream(plan.seed, 1)
  var balloons = List<Balloon>()
  for number in 0..flock_size {
    rate = filled_rate(plan.climb_rate, edit fills)
    delay = (release_time * F64(number) / F64(flock_size)).to_int_clamped()
    balloons.push(Balloon {
      rate,
      delay,
      path: fly(launch, legs, rate, plan.has_gusts, edit gusts),
    })
  }

  route = fly(launch, legs, planned_rate, false, edit gusts)
  steady = Balloon { rate: planned_rate, delay: 0, path: route }
  Flock { plan, start: launch.height, ceiling: sky.ceiling, steady, balloons }
}

fn filled_rate(planned: ClimbRate, edit luck: Rng) -> Int {
  claim planned * 80 <= result <= planned * 120

  (one, other) = (luck.float(), luck.float())
  prove 0.0 <= one <= 1.0 and 0.0 <= other <= 1.0
  fill = 1.0 + fill_spread * (one - other)
  prove 0.8 <= fill <= 1.2
  rate = F64(planned * 100) * fill
  prove planned * 80 - 1 <= rate.to_int_clamped() <= planned * 120
  prove rate >= F64(planned * 80) by { cases planned }
  rate.to_int_clamped()
}

// A launch partway up a layer leaves only the rest of it to climb.
spec fn start_at(legs: [Leg], height: Millimeters) -> Bool {
  every leg in legs {
    identical(leg.depth, meters(leg.band.top - max(leg.band.bottom, height)))
      and identical(leg.top, meters(leg.band.top))
  }
}

fn fly(launch: Reading, legs: [Leg], rate: Int, has_gusts: Bool, edit luck: Rng) -> List<Point> {
  proved require start_at(legs, launch.height)
  spec bands = bands_of(legs)
  claim is_flown(result, bands, launch, F64(rate), has_gusts)
  claim result.size > 0 and result[0].height == meters(launch.height)
  claim identical(result[result.size - 1].height, legs.last()?.top else meters(launch.height))
  claim every corner in result[1..] {
    any leg in legs { identical(corner.height, leg.top) }
  }

  start = point_of(launch)
  spacing = ((legs.last()?.top else start.height) - start.height) / corners_wanted
  var corners: List<Point> = [start], east = start.east, north = start.north

  // Only the proof keeps the wind that each layer was crossed on.
  spec var winds: List<Wind> = []
  for at, leg in legs {
    invariant winds.size == at
      and every done, wind in winds { blows_in(wind, bands[done], has_gusts) }
    invariant identical(east, place_after(winds, bands, launch, F64(rate)).east)
    invariant identical(north, place_after(winds, bands, launch, F64(rate)).north)
    invariant every corner in corners { is_on_the_way(corner, winds, bands, launch, F64(rate)) }
    invariant if at == legs.size {
      identical(corners[corners.size - 1], place_after(winds, bands, launch, F64(rate)))
    }

    push = if has_gusts { leg.gust(edit luck) } else { leg.wind }
    spec earlier = winds
    spec winds = winds + [push]
    prove winds[..at] == earlier and winds[..at + 1] == winds
    east += leg.depth * F64(push.east) / F64(rate)
    north += leg.depth * F64(push.north) / F64(rate)
    prove identical(
      Point { east, north, height: leg.top },
      place_after(winds, bands, launch, F64(rate)),
    )
    if at + 1 == legs.size or legs[at + 1].top - corners[corners.size - 1].height > spacing {
      corners.push(Point { east, north, height: leg.top })
    }
  }

  corners
}

// How high a balloon is, this many milliseconds after the first one left. It stops at the ceiling,
// since no wind is known that could take it further.
pub fn Flock.height_of(self, balloon: Balloon, time: Int) -> Int {
  claim @start <= result <= @ceiling

  min(@start + max(time - balloon.delay, 0) * balloon.rate / 1000, @ceiling)
}

pub fn Flock.position_of(self, balloon: Balloon, time: Int) -> Point {
  proved require spans(balloon.path, @start, @ceiling)
  claim result.height == meters(@height_of(balloon, time)) <= meters(@ceiling)

  // Once it's at the ceiling it drifts no further, however long the others take.
  claim if @height_of(balloon, time) == @ceiling { identical(result, balloon.end()) }

  proof path.meters_keep_their_order(@start, @height_of(balloon, time))
  proof path.meters_keep_their_order(@height_of(balloon, time), @ceiling)
  path.at_height(balloon.path, meters(@height_of(balloon, time)))
}

// The part of a balloon's path that it has flown, which ends where it is now.
pub fn Flock.trail_of(self, balloon: Balloon, time: Int) -> List<Point> {
  proved require spans(balloon.path, @start, @ceiling)
  claim every point in result { point.height <= meters(@ceiling) }
  claim result.size > 0 and identical(result[result.size - 1], @position_of(balloon, time))

  head = @position_of(balloon, time)
  balloon.path.filter(corner => corner.height < head.height) + [head]
}

// The trails of the balloons that have left.
pub fn Flock.trails_at(self, time: Int) -> List<List<Point>> {
  claim result.size == @balloons.count(balloon => balloon.delay <= time)
  claim every trail in result {
    every point in trail { point.height <= meters(@ceiling) }
  }

  var trails = List<List<Point>>()
  for balloon in @balloons {
    if balloon.delay <= time { trails.push(@trail_of(balloon, time)) }
  }

  trails
}

pub fn Flock.arrived_by(self, time: Int) -> Int {
  @balloons.count(balloon => @height_of(balloon, time) == @ceiling)
}

// The milliseconds that a balloon takes from its own release to the ceiling.
pub fn Flock.climb_time(self, balloon: Balloon) -> Int {
  claim (result - 1) * balloon.rate < (@ceiling - @start) * 1000 <= result * balloon.rate

  ((@ceiling - @start) * 1000).ceil_div(balloon.rate)
}

// When the last balloon arrives.
pub fn Flock.duration(self) -> Int {
  @balloons.map(balloon => balloon.delay + @climb_time(balloon)).max() else panic("it has balloons")
}

pub fn Flock.ends(self) -> List<Point> {
  claim result.size == 1000
  claim every at, end in result {
    identical(some(end), @balloons[at].path.last()) and end.height == meters(@ceiling)
  }

  @balloons.map(balloon => balloon.end())
}

// Nine balloons in ten end between these distances from the launch.
pub fn Flock.usual_range(self) -> (F64, F64) {
  distances = @ends().map(end => end.distance()).sorted()
  (distances[flock_size / 20], distances[flock_size - 1 - flock_size / 20])
}
