// The paths that balloons fall along. Their corners run from the top down.
import random { Rng }
import ./air
import ./legs { Leg }
import ./path { Point, corners_wanted, meters }
import ./track { Millimeters }

// A fall curves as it slows, so its trail has a point at least this often, even within one layer.
const bends_wanted = 12.0

// Whether a path starts at one height, ends at the other, and is never outside them.
pub spec fn comes_down(path: [Point], high: Millimeters, low: Millimeters) -> Bool {
  path.size > 0
    and path[0].height == meters(high)
    and path[path.size - 1].height == meters(low)
    and every corner in path { meters(low) <= corner.height <= meters(high) }
}

// `rate` is the fall rate, in millimeters a second.
pub fn fall(from: Point, legs: [Leg], rate: F64, has_gusts: Bool, edit luck: Rng) -> List<Point> {
  spacing = (from.height - (legs.first()?.bottom else from.height)) / corners_wanted
  var corners: List<Point> = [from], east = from.east, north = from.north
  for at, leg in reverse legs {
    push = if has_gusts { leg.gust(edit luck) } else { leg.wind }
    east += leg.fall_depth * F64(push.east) / rate
    north += leg.fall_depth * F64(push.north) / rate
    if at == 0 or corners[corners.size - 1].height - legs[at - 1].bottom > spacing {
      corners.push(Point { east, north, height: leg.bottom })
    }
  }

  corners
}

// Where a fall passes this height. It's never carried on beyond either of its ends.
pub fn at_height(path: [Point], height: F64) -> Point {
  require path.size > 0
  claim if path[path.size - 1].height <= height <= path[0].height { result.height == height }
  claim if every corner in path { corner.height >= height } {
    identical(result, path[path.size - 1])
  }

  next = path.partition_point(point => point.height >= height)
  if next == 0 { return path[0] }
  if next == path.size { return path[next - 1] }
  between(path[next - 1], path[next], height)
}

// A balloon drifts evenly with time, so it drifts further for each meter as it slows.
fn between(above: Point, below: Point, height: F64) -> Point {
  claim identical(result.height, height)

  // Thousands of kilometers up, the time is too short for a float to hold, and there's no drift.
  whole = air.fall_depth(below.height, above.height)
  if whole == 0.0 { return Point { ..above, height } }
  Point { ..above + (below - above) * (air.fall_depth(height, above.height) / whole), height }
}

// Points to draw a fall by, from its start down to this height.
pub fn trail_to(path: [Point], height: F64) -> List<Point> {
  require path.size > 0

  spacing = (path[0].height - path[path.size - 1].height) / bends_wanted
  var points = List<Point>()
  for at in 1..path.size {
    (above, below) = (path[at - 1], path[at])
    if above.height <= height { break }
    points.push(above)
    var bend = above.height - spacing
    while bend > max(below.height, height) {
      points.push(between(above, below, bend))
      bend -= spacing
    }
  }

  points.push(at_height(path, height))
  points
}
