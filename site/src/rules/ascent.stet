// The paths that balloons climb along, whose corners run from the ground up. descent.stet mirrors
// this for the fall.
import ./drift { blows_in, is_on_the_way_up, is_risen, place_after_rising }
import ./legs { Gusts, Leg, bands_of, lead_between }
import ./path { Point, Rise, corners_wanted, meters, point_of }
import ./wind { Wind }

pub fn fly(rise: Rise, legs: [Leg], edit gusts: Gusts) -> List<Point> {
  proved require lead_between(legs, rise.launch.height, rise.top)
  spec bands = bands_of(legs)
  spec has_gusts = (old gusts) is not :off
  claim (gusts is not :off) == has_gusts
  claim is_risen(result, bands, rise, has_gusts)
  claim result.size > 0 and result[0].height == meters(rise.launch.height)
  claim identical(result[result.size - 1].height, legs.last()?.top else meters(rise.launch.height))
  claim every corner in result[1..] {
    any leg in legs { identical(corner.height, leg.top) }
  }

  start = point_of(rise.launch)
  spacing = ((legs.last()?.top else start.height) - start.height) / corners_wanted
  var corners: List<Point> = [start], east = start.east, north = start.north

  // Only the proof keeps the wind that each layer was crossed on.
  spec var winds: List<Wind> = []
  for at, leg in legs {
    invariant (gusts is not :off) == has_gusts
    invariant winds.size == at
      and every done, wind in winds { blows_in(wind, bands[done], has_gusts) }
    invariant identical(east, place_after_rising(winds, bands, rise).east)
    invariant identical(north, place_after_rising(winds, bands, rise).north)
    invariant every corner in corners { is_on_the_way_up(corner, winds, bands, rise) }
    invariant if at == legs.size {
      identical(corners[corners.size - 1], place_after_rising(winds, bands, rise))
    }

    push = if edit gusts is :on(luck, _) { leg.gust(edit luck) } else { leg.wind }
    spec earlier = winds
    spec winds = winds + [push]
    prove winds[..at] == earlier and winds[..at + 1] == winds
    east += leg.depth * F64(push.east) / rise.rate
    north += leg.depth * F64(push.north) / rise.rate
    prove identical(Point { east, north, height: leg.top }, place_after_rising(winds, bands, rise))
    if at + 1 == legs.size or legs[at + 1].top - corners[corners.size - 1].height > spacing {
      corners.push(Point { east, north, height: leg.top })
    }
  }

  corners
}

// Where a climb passes this height. It's never carried on beyond either of its ends.
pub fn at_height(path: [Point], height: F64) -> Point {
  require path.size > 0
  spec is_on_it = path[0].height <= height <= path[path.size - 1].height
  claim if is_on_it { result.height == height }
  claim if every corner in path { corner.height <= height } {
    identical(result, path[path.size - 1])
  }

  next = path.partition_point(point => point.height <= height)
  if next == 0 { return path[0] }
  if next == path.size { return path[next - 1] }
  (below, above) = (path[next - 1], path[next])
  share = (height - below.height) / (above.height - below.height)
  Point { ..below + (above - below) * share, height }
}

// Points to draw a climb by, from its start up to this height.
pub fn trail_to(path: [Point], height: F64) -> List<Point> {
  require path.size > 0
  spec bottom = path[0].height
  spec top = path[path.size - 1].height
  claim result.size > 0 and identical(result[result.size - 1], at_height(path, height))
  claim if bottom <= height <= top and every corner in path { bottom <= corner.height } {
    every point in result { bottom <= point.height <= height }
  }

  head = at_height(path, height)
  path.filter(corner => corner.height < head.height) + [head]
}
