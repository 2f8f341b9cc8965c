// Places in the sky, and the paths that balloons climb along.
import ./track { Millimeters, Reading }

// A path has a corner at least this often, however many thin layers it crosses in between.
pub const corners_wanted = 48.0

// In meters. East and north are measured from the launch.
pub data Point { east: F64 = 0.0, north: F64 = 0.0, height: F64 = 0.0 }
pub Point is vector

pub fn meters(millimeters: Int) -> F64 { F64(millimeters) / 1000.0 }

pub proof fn meters_keep_their_order(low: Millimeters, high: Millimeters) {
  claim if low < high { meters(low) < meters(high) }
  claim if low <= high { meters(low) <= meters(high) }
}

pub fn point_of(reading: Reading) -> Point {
  Point { east: meters(reading.east), north: meters(reading.north), height: meters(reading.height) }
}

// How far this is from the launch, along the ground.
pub fn Point.distance(self) -> F64 { @east.hypot(@north) }

// In degrees clockwise from north.
pub fn Point.bearing(self) -> F64 { @east.atan2(@north).to_degrees().floor_mod(360.0) }

// Whether a path starts at one height, ends at the other, and is never outside them.
pub spec fn spans(path: [Point], low: Millimeters, high: Millimeters) -> Bool {
  path.size > 0
    and path[0].height == meters(low)
    and path[path.size - 1].height == meters(high)
    and every corner in path { meters(low) <= corner.height <= meters(high) }
}

// Where a rising path passes this height. It's never carried on beyond either of its ends.
pub fn at_height(path: [Point], height: F64) -> Point {
  require path.size > 0
  spec is_on_it = path[0].height <= height <= path[path.size - 1].height
  claim if is_on_it { result.height == height }
  claim if every corner in path { corner.height <= height } {
    identical(result, path[path.size - 1])
  }

  next = path.partition_point(point => point.height <= height)
  if next == 0 { return path[0] }
  if next == path.size { return path[next - 1] }
  (below, above) = (path[next - 1], path[next])
  share = (height - below.height) / (above.height - below.height)
  Point { ..below + (above - below) * share, height }
}
