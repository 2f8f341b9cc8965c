// Where a sky's winds ought to carry a balloon. None of this runs. The flock is proved to match it.
import ./air
import ./layer { Layer }
import ./path { Drop, Point, Rise, meters, point_of }
import ./sky { Sky }
import ./wind { Wind }

pub spec fn layers_between(sky: Sky, low: Int, high: Int) -> [Layer] {
  sky.layers.filter(band => band.top > low and band.bottom < high)
}

// A balloon crosses a layer on that layer's wind, or with gusts on that of one of its own pairs.
pub spec fn blows_in(wind: Wind, band: Layer, has_gusts: Bool) -> Bool {
  if has_gusts {
    any pair in band.pairs() { wind == pair.wind() }
  } else {
    wind == band.wind
  }
}

// Where a balloon is once it has risen through the lowest layers on these winds, one to a layer.
// The time that it spends in each is the depth that it climbs there, over its rate.
pub spec fn place_after_rising(winds: [Wind], bands: [Layer], rise: Rise) -> Point {
  require winds.size <= bands.size

  wind = winds.last() else return point_of(rise.launch)
  band = bands[winds.size - 1]
  below = place_after_rising(winds[..winds.size - 1], bands, rise)
  depth = meters(min(band.top, rise.top) - max(band.bottom, rise.launch.height))
  Point {
    east: below.east + depth * F64(wind.east) / rise.rate,
    north: below.north + depth * F64(wind.north) / rise.rate,
    height: meters(min(band.top, rise.top)),
  }
}

pub spec fn is_on_the_way_up(corner: Point, winds: [Wind], bands: [Layer], rise: Rise) -> Bool {
  require winds.size <= bands.size

  any count in 0..=winds.size {
    identical(corner, place_after_rising(winds[..count], bands, rise))
  }
}

// Whether one wind from each layer accounts for the whole of a climb, from the launch to its end.
pub spec fn is_risen(path: [Point], bands: [Layer], rise: Rise, has_gusts: Bool) -> Bool {
  path.size > 0 and identical(path[0], point_of(rise.launch)) and any winds: List<Wind> {
    winds.size == bands.size
      and (every at, wind in winds { blows_in(wind, bands[at], has_gusts) })
      and (every corner in path { is_on_the_way_up(corner, winds, bands, rise) })
      and identical(path[path.size - 1], place_after_rising(winds, bands, rise))
  }
}

// No drift is made up. A balloon only moves east or west if some wind does, and so for north and
// south.
pub proof fn no_drift_without_wind(winds: [Wind], bands: [Layer], rise: Rise) {
  require winds.size <= bands.size and 1.0 <= rise.rate <= 1e6

  spec place = place_after_rising(winds, bands, rise)
  claim if every wind in winds { wind.east == 0 } { place.east == meters(rise.launch.east) }
  claim if every wind in winds { wind.north == 0 } { place.north == meters(rise.launch.north) }

  if winds.size > 0 {
    (lower, band) = (winds[..winds.size - 1], bands[winds.size - 1])
    no_drift_without_wind(lower, bands, rise)
    below = place_after_rising(lower, bands, rise)
    depth = meters(min(band.top, rise.top) - max(band.bottom, rise.launch.height))
    calm_adds_nothing(below.east, depth, rise.rate)
    calm_adds_nothing(below.north, depth, rise.rate)
  }
}

proof fn calm_adds_nothing(from: F64, depth: F64, rate: F64) {
  require depth.abs() <= 1e10 and 1.0 <= rate <= 1e6
  claim if from == from { from + depth * 0.0 / rate == from }
}

// Where a balloon is once it has fallen through the highest layers on these winds, one to a layer.
// The time that it spends in each is the fall depth of the part that it crosses, over its rate.
pub spec fn place_after_falling(winds: [Wind], bands: [Layer], drop: Drop) -> Point {
  require winds.size <= bands.size

  wind = winds.last() else return drop.from
  band = bands[bands.size - winds.size]
  above = place_after_falling(winds[..winds.size - 1], bands, drop)
  (bottom, top) = (meters(max(band.bottom, drop.ground)), meters(min(band.top, drop.top)))
  Point {
    east: above.east + air.fall_depth(bottom, top) * F64(wind.east) / drop.rate,
    north: above.north + air.fall_depth(bottom, top) * F64(wind.north) / drop.rate,
    height: bottom,
  }
}

pub spec fn is_on_the_way_down(corner: Point, winds: [Wind], bands: [Layer], drop: Drop) -> Bool {
  require winds.size <= bands.size

  any count in 0..=winds.size {
    identical(corner, place_after_falling(winds[..count], bands, drop))
  }
}

// Whether one wind from each layer accounts for the whole of a fall, from its start to its landing.
pub spec fn is_fallen(path: [Point], bands: [Layer], drop: Drop, has_gusts: Bool) -> Bool {
  path.size > 0 and identical(path[0], drop.from) and any winds: List<Wind> {
    winds.size == bands.size
      and (every at, wind in winds { blows_in(wind, bands[bands.size - 1 - at], has_gusts) })
      and (every corner in path { is_on_the_way_down(corner, winds, bands, drop) })
      and identical(path[path.size - 1], place_after_falling(winds, bands, drop))
  }
}
