// The paths that balloons fall along, whose corners run from the top down. ascent.stet mirrors this
// for the climb.
import ./air
import ./drift { blows_in, is_fallen, is_on_the_way_down, place_after_falling }
import ./legs { Gusts, Leg, bands_of, lead_between }
import ./path { Drop, Point, comes_down, corners_wanted, meters }
import ./wind { Wind }

// A fall curves as it slows, so its trail has a point at least this often, even within one layer.
const bends_wanted = 12.0

pub fn fly(drop: Drop, legs: [Leg], edit gusts: Gusts) -> List<Point> {
  proved require drop.from.height == meters(drop.top) and lead_between(legs, drop.ground, drop.top)
  spec bands = bands_of(legs)
  spec has_gusts = (old gusts) is not :off
  claim (gusts is not :off) == has_gusts
  claim is_fallen(result, bands, drop, has_gusts)
  claim comes_down(result, drop.top, drop.ground)

  spacing = meters(drop.top - drop.ground) / corners_wanted
  var corners: List<Point> = [drop.from], east = drop.from.east, north = drop.from.north

  // Only the proof keeps the wind that each layer was crossed on.
  spec var winds: List<Wind> = []
  for crossed in 0..legs.size {
    invariant (gusts is not :off) == has_gusts
    invariant winds.size == crossed
      and every done, wind in winds { blows_in(wind, bands[bands.size - 1 - done], has_gusts) }
    invariant identical(east, place_after_falling(winds, bands, drop).east)
    invariant identical(north, place_after_falling(winds, bands, drop).north)
    invariant every corner in corners { is_on_the_way_down(corner, winds, bands, drop) }
    invariant if crossed == legs.size {
      identical(corners[corners.size - 1], place_after_falling(winds, bands, drop))
    }

    at = legs.size - 1 - crossed
    leg = legs[at]
    push = if edit gusts is :on(_, luck) { leg.gust(edit luck) } else { leg.wind }
    spec earlier = winds
    spec winds = winds + [push]
    prove winds[..crossed] == earlier and winds[..crossed + 1] == winds
    east += leg.fall_depth * F64(push.east) / drop.rate
    north += leg.fall_depth * F64(push.north) / drop.rate
    prove identical(
      Point { east, north, height: leg.bottom },
      place_after_falling(winds, bands, drop),
    )
    if at == 0 or corners[corners.size - 1].height - legs[at - 1].bottom > spacing {
      corners.push(Point { east, north, height: leg.bottom })
    }
  }

  corners
}

// Where a fall passes this height. It's never carried on beyond either of its ends.
pub fn at_height(path: [Point], height: F64) -> Point {
  require path.size > 0
  claim if path[path.size - 1].height <= height <= path[0].height { result.height == height }
  claim if every corner in path { corner.height >= height } {
    identical(result, path[path.size - 1])
  }

  next = path.partition_point(point => point.height >= height)
  if next == 0 { return path[0] }
  if next == path.size { return path[next - 1] }
  between(path[next - 1], path[next], height)
}

// A balloon drifts evenly with time, so it drifts further for each meter as it slows.
fn between(above: Point, below: Point, height: F64) -> Point {
  claim identical(result.height, height)

  // Thousands of kilometers up, the time is too short for a float to hold, and there's no drift.
  whole = air.fall_depth(below.height, above.height)
  if whole == 0.0 { return Point { ..above, height } }
  Point { ..above + (below - above) * (air.fall_depth(height, above.height) / whole), height }
}

// Points to draw a fall by, from its start down to this height.
pub fn trail_to(path: [Point], height: F64) -> List<Point> {
  require path.size > 0
  spec top = path[0].height
  spec bottom = path[path.size - 1].height
  claim result.size > 0 and identical(result[result.size - 1], at_height(path, height))
  claim if bottom <= height <= top and every corner in path { corner.height <= top } {
    every point in result { height <= point.height <= top }
  }

  spacing = (path[0].height - path[path.size - 1].height) / bends_wanted
  var points = List<Point>()
  for at in 1..path.size {
    (above, below) = (path[at - 1], path[at])
    if above.height <= height { break }
    points.push(above)
    var bend = above.height - spacing
    while max(below.height, height) < bend < above.height {
      points.push(between(above, below, bend))
      bend -= spacing
    }
  }

  points.push(at_height(path, height))
  points
}
