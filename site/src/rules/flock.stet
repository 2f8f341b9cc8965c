// The imaginary balloons, and where a sky would carry them.
import random { Rng }
import ./ascent
import ./burst
import ./descent
import ./drift { is_fallen, is_risen, layers_between }
import ./legs { Gusts, Leg, lead_between, legs_between }
import ./path { Drop, Point, Rise, comes_down, goes_up, meters }
import ./sky { Sky }
import ./track { Millimeters, Reading }

pub const flock_size = 1000

// No two balloons or parachutes are alike, so each goes up to this share faster or slower than
// planned.
const rate_spread = 0.2

// They're let go one after another, over this share of the time that the planned climb takes.
const release_share = 0.7

// In tenths of a meter a second.
pub type ClimbRate = Int where 10 <= it <= 100
pub type FallRate = Int where 20 <= it <= 150

// With gusts, a balloon crosses each layer on the wind of one of that layer's own pairs. Without
// them it gets the layer's average. The seed decides each balloon's luck.
pub data Plan {
  climb_rate: ClimbRate,
  fall_rate: FallRate = 50,
  burst_height: Millimeters? = none,
  has_gusts: Bool = true,
  seed: Int = 0,
}

// Rates are in millimeters a second, and `delay` is in milliseconds. `climb` and `fall` are paths.
pub data Balloon {
  climb_rate: Int,
  fall_rate: Int,
  delay: Int,
  climb: List<Point>,
  fall: List<Point>,
} where climb_rate > 0 and fall_rate > 0 and climb.size > 0 and fall.size > 0

pub fn Balloon.burst(self) -> Point { @climb[@climb.size - 1] }
pub fn Balloon.landing(self) -> Point { @fall[@fall.size - 1] }

// The typical balloon climbs and falls at just the planned rates, on each layer's average wind. The
// ground is the height that they all leave from, and the top is where they all burst.
pub type Flock {
  pub readonly plan: Plan,
  pub readonly ground: Millimeters,
  pub readonly top: Millimeters,
  pub readonly typical: Balloon,
  pub readonly balloons: List<Balloon>,
}
  claim @ground <= @top and @balloons.size == 1000
  claim is_round_trip(@typical, @ground, @top)
  claim every balloon in @balloons { is_round_trip(balloon, @ground, @top) }

// It goes from the ground all the way to the top, and from that very spot back down to the ground.
// It's never outside those heights.
pub spec fn is_round_trip(balloon: Balloon, ground: Millimeters, top: Millimeters) -> Bool {
  goes_up(balloon.climb, ground, top)
    and identical(balloon.fall[0], balloon.climb[balloon.climb.size - 1])
    and comes_down(balloon.fall, top, ground)
}

pub fn release(sky: Sky, launch: Reading, plan: Plan) -> Flock {
  require sky.floor <= launch.height <= sky.ceiling
  claim result.ground == launch.height

  // It bursts at the planned height if that's above the launch and was measured, and otherwise at
  // the highest reading.
  claim if plan.burst_height is some(height) and launch.height < height <= sky.ceiling {
    result.top == height
  } else {
    result.top == sky.ceiling
  }

  // Whatever is planned, no balloon meets a wind that wasn't measured, or bursts without rising.
  claim result.top <= sky.ceiling
  claim if launch.height < sky.ceiling { result.ground < result.top }

  // The typical balloon climbs at the planned rate, and the others within a fifth of it.
  claim result.typical.climb_rate == plan.climb_rate * 100
  claim every balloon in result.balloons {
    plan.climb_rate * 80 <= balloon.climb_rate <= plan.climb_rate * 120
  }

  // Each balloon goes just where the winds of the layers from the launch to the top would take it.
  claim rises_through(result.typical, sky, launch, result.top, false)
  claim every balloon in result.balloons {
    rises_through(balloon, sky, launch, result.top, plan.has_gusts)
  }

  // The same goes for the fall, from where each one burst down to the launch's height.
  claim result.typical.fall_rate == plan.fall_rate * 100
  claim every balloon in result.balloons {
    plan.fall_rate * 80 <= balloon.fall_rate <= plan.fall_rate * 120
  }

  claim falls_through(result.typical, sky, result.top, launch.height, false)
  claim every balloon in result.balloons {
    falls_through(balloon, sky, result.top, launch.height, plan.has_gusts)
  }

  ground = launch.height
  top = burst.top_for(plan.burst_height, ground, sky.ceiling)
  course = Course { launch, top, legs: legs_between(sky, ground, top) }
  release_time = release_share * F64(top - ground) * 1000.0 / F64(plan.climb_rate * 100)

  // Rates and gusts have their own numbers each way, so that a change of layers leaves each
  // balloon's rates alone, and its fall owes nothing to its luck on the way up.
  var fills = random.stream(plan.seed, 0), parachutes = random.stream(plan.seed, 2)
  var gusts: Gusts = if plan.has_gusts {
    :on(random.stream(plan.seed, 1), random.stream(plan.seed, 3))
  } else {
    :off
  }

  var balloons = List<Balloon>()
  for number in 0..flock_size {
    invariant (gusts is not :off) == plan.has_gusts

    climb_rate = varied_rate(plan.climb_rate, edit fills)
    fall_rate = varied_rate(plan.fall_rate, edit parachutes)
    delay = (release_time * F64(number) / F64(flock_size)).to_int_clamped()
    balloons.push(course.round_trip(climb_rate, fall_rate, delay, edit gusts))
  }

  var no_gusts = Gusts.off
  typical = course.round_trip(plan.climb_rate * 100, plan.fall_rate * 100, 0, edit no_gusts)
  Flock { plan, ground, top, typical, balloons }
}

// The way that all of a flock's balloons go: up through the legs to the top, and back down.
type Course { launch: Reading, top: Millimeters, legs: List<Leg> }
  claim lead_between(@legs, @launch.height, @top)

fn Course.round_trip(
  self,
  climb_rate: Int,
  fall_rate: Int,
  delay: Int,
  edit gusts: Gusts,
) -> Balloon {
  climb = ascent.fly(Rise { launch: @launch, top: @top, rate: F64(climb_rate) }, @legs, edit gusts)
  drop = Drop {
    from: climb[climb.size - 1],
    top: @top,
    ground: @launch.height,
    rate: F64(fall_rate),
  }

  fall = descent.fly(drop, @legs, edit gusts)
  Balloon { climb_rate, fall_rate, delay, climb, fall }
}

// The way that the typical balloon would climb if it went on to the highest reading.
pub fn whole_climb(sky: Sky, launch: Reading, climb_rate: ClimbRate) -> List<Point> {
  require sky.floor <= launch.height <= sky.ceiling
  claim goes_up(result, launch.height, sky.ceiling)

  var no_gusts = Gusts.off
  rise = Rise { launch, top: sky.ceiling, rate: F64(climb_rate * 100) }
  ascent.fly(rise, legs_between(sky, launch.height, sky.ceiling), edit no_gusts)
}

spec fn rises_through(
  balloon: Balloon,
  sky: Sky,
  launch: Reading,
  top: Millimeters,
  has_gusts: Bool,
) -> Bool {
  rise = Rise { launch, top, rate: F64(balloon.climb_rate) }
  is_risen(balloon.climb, layers_between(sky, launch.height, top), rise, has_gusts)
}

spec fn falls_through(
  balloon: Balloon,
  sky: Sky,
  top: Millimeters,
  ground: Millimeters,
  has_gusts: Bool,
) -> Bool {
  from = balloon.climb[balloon.climb.size - 1]
  drop = Drop { from, top, ground, rate: F64(balloon.fall_rate) }
  is_fallen(balloon.fall, layers_between(sky, ground, top), drop, has_gusts)
}

fn varied_rate(planned: Int, edit luck: Rng) -> Int {
  proved require 10 <= planned <= 150
  claim planned * 80 <= result <= planned * 120

  (one, other) = (luck.float(), luck.float())
  prove 0.0 <= one <= 1.0 and 0.0 <= other <= 1.0
  share = 1.0 + rate_spread * (one - other)
  prove 0.8 <= share <= 1.2
  rate = F64(planned * 100) * share
  prove planned * 80 - 1 <= rate.to_int_clamped() <= planned * 120
  prove rate >= F64(planned * 80) by { cases planned }
  rate.to_int_clamped()
}

pub fn Flock.landings(self) -> List<Point> {
  claim result.size == 1000
  claim every at, landing in result {
    identical(some(landing), @balloons[at].fall.last()) and landing.height == meters(@ground)
  }

  @balloons.map(balloon => balloon.landing())
}
