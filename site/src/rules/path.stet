// Places in the sky, and the paths between them. A path is a list of its corners.
import ./track { Millimeters, Reading }

// A path has a corner at least this often, however many thin layers it crosses in between.
pub const corners_wanted = 48.0

// In meters. East and north are measured from the launch.
pub data Point { east: F64 = 0.0, north: F64 = 0.0, height: F64 = 0.0 }
pub Point is vector

pub fn meters(millimeters: Int) -> F64 { F64(millimeters) / 1000.0 }

pub proof fn meters_keep_their_order(low: Millimeters, high: Millimeters) {
  claim if low < high { meters(low) < meters(high) }
  claim if low <= high { meters(low) <= meters(high) }
}

pub fn point_of(reading: Reading) -> Point {
  Point { east: meters(reading.east), north: meters(reading.north), height: meters(reading.height) }
}

// How far this is from the launch, along the ground.
pub fn Point.distance(self) -> F64 { @east.hypot(@north) }

// In degrees clockwise from north.
pub fn Point.bearing(self) -> F64 { @east.atan2(@north).to_degrees().floor_mod(360.0) }

// A climb from the launch to the height `top`. Its rate is in millimeters a second.
pub data Rise { launch: Reading, top: Millimeters, rate: F64 }

// A fall from a place whose height is `top`. Its fall rate is in millimeters a second.
pub data Drop { from: Point, top: Millimeters, ground: Millimeters, rate: F64 }

// Whether a path starts at the low height, ends at the high one, and is never outside them.
pub spec fn goes_up(path: [Point], low: Millimeters, high: Millimeters) -> Bool {
  path.size > 0
    and path[0].height == meters(low)
    and path[path.size - 1].height == meters(high)
    and every corner in path { meters(low) <= corner.height <= meters(high) }
}

// Whether a path starts at the high height, ends at the low one, and is never outside them.
pub spec fn comes_down(path: [Point], high: Millimeters, low: Millimeters) -> Bool {
  path.size > 0
    and path[0].height == meters(high)
    and path[path.size - 1].height == meters(low)
    and every corner in path { meters(low) <= corner.height <= meters(high) }
}
