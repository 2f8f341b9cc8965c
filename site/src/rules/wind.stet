// Winds, and when two of them count as alike. They're whole numbers, so that's decided exactly.

// How fast the air moves toward the east and the north, in millimeters a second.
pub data Wind { east: Int, north: Int }

// How far apart two winds may be and still count as one, in tenths of a meter a second.
pub type Tolerance = Int where 0 <= it <= 200

// The wind that would carry something this many millimeters in this many milliseconds.
pub fn Wind.of_drift(east: Int, north: Int, duration: Int) -> Wind {
  require duration > 0

  Wind { east: east * 1000 / duration, north: north * 1000 / duration }
}

// Winds are compared as arrows, so a turn counts as well as a change of speed.
pub spec fn are_alike(one: Wind, other: Wind, tolerance: Tolerance) -> Bool {
  (east, north) = (one.east - other.east, one.north - other.north)
  east * east + north * north <= (tolerance * 100) * (tolerance * 100)
}

pub fn Wind.is_within(self, tolerance: Tolerance, other: Wind) -> Bool {
  claim result == are_alike(self, other, tolerance)

  // Winds that are plainly different never count as one, and ones that are plainly close always do.
  claim if result {
    max((@east - other.east).abs(), (@north - other.north).abs()) <= tolerance * 100
  }

  claim if (@east - other.east).abs() + (@north - other.north).abs() <= tolerance * 100 { result }

  (east, north, limit) = (@east - other.east, @north - other.north, tolerance * 100)
  spec around = east.abs() + north.abs()
  prove east * east + north * north <= around * around
  east * east + north * north <= limit * limit
}

// In meters a second.
pub fn Wind.speed(self) -> F64 { F64(@east).hypot(F64(@north)) / 1000.0 }

// Where the wind blows toward, in degrees clockwise from north.
pub fn Wind.bearing(self) -> F64 { F64(@east).atan2(F64(@north)).to_degrees().floor_mod(360.0) }
