// Places in the sky, and the paths that balloons climb along.
import ./track { Reading }

// In meters. East and north are measured from the launch.
pub data Point { east: F64 = 0.0, north: F64 = 0.0, height: F64 = 0.0 }
pub Point is vector

pub fn meters(millimeters: Int) -> F64 { F64(millimeters) / 1000.0 }

pub fn point_of(reading: Reading) -> Point {
  Point { east: meters(reading.east), north: meters(reading.north), height: meters(reading.height) }
}

// How far this is from the launch, along the ground.
pub fn Point.distance(self) -> F64 { @east.hypot(@north) }

// In degrees clockwise from north.
pub fn Point.bearing(self) -> F64 { @east.atan2(@north).to_degrees().floor_mod(360.0) }

// Where a rising path passes this height. It's never carried on beyond either of its ends.
pub fn at_height(path: [Point], height: F64) -> Point {
  require path.size > 0

  next = path.partition_point(point => point.height <= height)
  if next == 0 { return path[0] }
  if next == path.size { return path[next - 1] }
  (below, above) = (path[next - 1], path[next])
  below + (above - below) * ((height - below.height) / (above.height - below.height))
}
