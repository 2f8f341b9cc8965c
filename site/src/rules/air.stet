// How thin air speeds a fall. A fall rate is the speed at height 0 and below, and higher up the
// speed doubles smoothly with every 12 km. Heights and depths here are in meters.

pub const doubling_height = 12_000.0

// All the air above height 0 takes as long to fall through as this depth would below it.
const depth_above_zero = doubling_height / 2.0.ln()

// The depth that would take as long at the fall rate itself as the fall between these heights does.
// So that fall's time is this over the fall rate.
pub fn fall_depth(low: F64, high: F64) -> F64 {
  (min(high, 0.0) - min(low, 0.0)) + (depth_above(max(low, 0.0)) - depth_above(max(high, 0.0)))
}

fn depth_above(height: F64) -> F64 { depth_above_zero * (-height / doubling_height).exp2() }

// How high a fall from `high` is, once it has gone through this fall depth.
pub fn height_after(high: F64, depth: F64) -> F64 {
  to_zero = fall_depth(0.0, high)
  if depth >= to_zero { return to_zero - depth }
  -doubling_height * ((depth_above(high) + depth) / depth_above_zero).log2()
}
