// The imaginary balloons, and where a sky would carry them.
import random { Rng }
import ./layer { Layer }
import ./path { Point, meters, point_of }
import ./sky { Sky }
import ./track { Millimeters, Reading }
import ./wind { Wind }

pub const flock_size = 1000

// No two balloons are filled alike, so each climbs up to this share faster or slower than planned.
const fill_spread = 0.2

// They're let go one after another, over this share of the time that the planned climb takes.
const release_share = 0.7

// A path has a corner at least this often, however many thin layers it crosses in between.
const corners_wanted = 48.0

// In tenths of a meter a second.
pub type ClimbRate = Int where 10 <= it <= 100

// With gusts, a balloon crosses each layer on the wind of one of that layer's own pairs. Without
// them it gets the layer's average. The seed decides each balloon's luck.
pub data Plan { climb_rate: ClimbRate, has_gusts: Bool = true, seed: Int = 0 }

// `rate` is in millimeters a second, and `delay` in milliseconds.
pub data Balloon { rate: Int, delay: Int, path: List<Point> } where rate > 0 and path.size > 0

pub fn Balloon.end(self) -> Point { @path[@path.size - 1] }

// `steady` is a balloon that climbs at just the planned rate, on each layer's average wind.
pub type Flock {
  pub readonly plan: Plan,
  pub readonly start: Millimeters,
  pub readonly ceiling: Millimeters,
  pub readonly steady: Balloon,
  pub readonly balloons: List<Balloon>,
}
  claim @start <= @ceiling and @balloons.size == 1000

pub fn release(sky: Sky, launch: Reading, plan: Plan) -> Flock {
  require sky.floor <= launch.height <= sky.ceiling
  claim result.start == launch.height and result.ceiling == sky.ceiling

  start = point_of(launch)
  legs = legs_above(sky, launch.height)
  planned_rate = plan.climb_rate * 100
  release_time = release_share * F64(sky.ceiling - launch.height) * 1000.0 / F64(planned_rate)

  // Gusts have their own numbers, so that a change of layers leaves each balloon's fill alone.
  var fills = random.stream(plan.seed, 0), gusts = random.stream(plan.seed, 1)
  balloons = List.filled_by(flock_size, number => {
    fill = 1.0 + fill_spread * (fills.float() - fills.float())
    rate = (F64(planned_rate) * fill).to_int_clamped()
    delay = (release_time * F64(number) / F64(flock_size)).to_int_clamped()
    route =
      fly(start, legs, rate, leg => if plan.has_gusts { leg.gust(edit gusts) } else { leg.wind })
    Balloon { rate, delay, path: route }
  })

  route = fly(start, legs, planned_rate, leg => leg.wind)
  steady = Balloon { rate: planned_rate, delay: 0, path: route }
  Flock { plan, start: launch.height, ceiling: sky.ceiling, steady, balloons }
}

// The climb through one layer. `gusts` has its pairs' winds, and `times` the running total of
// their durations.
data Leg { depth: F64, top: F64, wind: Wind, gusts: List<Wind>, times: List<F64> }

fn legs_above(sky: Sky, height: Millimeters) -> List<Leg> {
  var legs = List<Leg>()
  for each in sky.layers {
    if each.top > height { legs.push(leg_through(each, max(each.bottom, height))) }
  }

  legs
}

fn leg_through(band: Layer, bottom: Millimeters) -> Leg {
  var times = List<F64>()
  for pair in band.pairs { times.push((times.last() else 0.0) + F64(pair.duration())) }
  gusts = band.pairs.map(pair => pair.wind())
  Leg { depth: meters(band.top - bottom), top: meters(band.top), wind: band.wind, gusts, times }
}

// A longer pair is likelier to be picked, so the gusts average out to the layer's wind.
fn Leg.gust(self, edit luck: Rng) -> Wind {
  if @gusts.size == 1 { return @wind }
  moment = luck.float() * @times[@times.size - 1]
  @gusts[@times.partition_point(time => time < moment)]
}

fn fly(start: Point, legs: [Leg], rate: Int, wind_in: fn(Leg) -> Wind) -> List<Point> {
  spacing = ((legs.last()?.top else start.height) - start.height) / corners_wanted
  var corners: List<Point> = [start], east = start.east, north = start.north
  for at, leg in legs {
    push = wind_in(leg)
    east += leg.depth * F64(push.east) / F64(rate)
    north += leg.depth * F64(push.north) / F64(rate)
    if at + 1 == legs.size or legs[at + 1].top - corners[corners.size - 1].height > spacing {
      corners.push(Point { east, north, height: leg.top })
    }
  }

  corners
}

// How high a balloon is, this many milliseconds after the first one left. It stops at the ceiling,
// since no wind is known that could take it further.
pub fn Flock.height_of(self, balloon: Balloon, time: Int) -> Int {
  claim @start <= result <= @ceiling

  min(@start + max(time - balloon.delay, 0) * balloon.rate / 1000, @ceiling)
}

pub fn Flock.position_of(self, balloon: Balloon, time: Int) -> Point {
  path.at_height(balloon.path, meters(@height_of(balloon, time)))
}

// The part of a balloon's path that it has flown, which ends where it is now.
pub fn Flock.trail_of(self, balloon: Balloon, time: Int) -> List<Point> {
  head = @position_of(balloon, time)
  balloon.path.filter(corner => corner.height < head.height) + [head]
}

pub fn Flock.arrived_by(self, time: Int) -> Int {
  @balloons.count(balloon => @height_of(balloon, time) == @ceiling)
}

// The milliseconds that a balloon takes from its own release to the ceiling.
pub fn Flock.climb_time(self, balloon: Balloon) -> Int {
  ((@ceiling - @start) * 1000).ceil_div(balloon.rate)
}

// When the last balloon arrives.
pub fn Flock.duration(self) -> Int {
  @balloons.map(balloon => balloon.delay + @climb_time(balloon)).max() else panic("it has balloons")
}

pub fn Flock.ends(self) -> List<Point> { @balloons.map(balloon => balloon.end()) }

// Nine balloons in ten end between these distances from the launch.
pub fn Flock.usual_range(self) -> (F64, F64) {
  distances = @ends().map(end => end.distance()).sorted()
  (distances[flock_size / 20], distances[flock_size - 1 - flock_size / 20])
}
