// Turns places in the sky into places on the canvas.
import ../rules/path { Point }

// The scene is a drum whose ground has a radius of 1. The flights are fitted inside
// `flight_radius`, and heights are stretched or squeezed to fill the drum, so the two have
// different scales.
const flight_radius = 0.66
const drum_height = 1.85

// Pixels that are kept free for words.
const top_margin = 76.0
const bottom_margin = 30.0

pub data Pixel { x: F64 = 0.0, y: F64 = 0.0 }
pub Pixel is vector

// In degrees. `facing` is the bearing that's straight ahead, and `tilt` is 90 from overhead.
pub data Orbit { facing: F64, tilt: F64 }
pub Orbit is vector

pub fn Orbit.dragged(self, right: F64, down: F64) -> Orbit {
  facing = (@facing + right * 0.4 + 180.0).floor_mod(360.0) - 180.0
  Orbit { facing, tilt: (@tilt + down * 0.3).clamp(0.0, 90.0) }
}

// The part of the sky that's in view, in meters. The ground is above the floor if the log goes
// lower than the launch.
pub data Frame { east: F64, north: F64, radius: F64, floor: F64, ground: F64, ceiling: F64 }
pub Frame is vector

pub fn Frame.around(points: [Point], floor: F64, ground: F64, ceiling: F64) -> Frame {
  middle = Point {
    east: midrange(points.map(point => point.east)),
    north: midrange(points.map(point => point.north)),
  }

  // A flight through still air goes straight up, and still needs some ground under it.
  var reach = (ceiling - floor) / 20.0
  for point in points { reach = max(reach, (point - middle).distance()) }
  Frame {
    east: middle.east,
    north: middle.north,
    radius: reach / flight_radius,
    floor,
    ground,
    ceiling,
  }
}

fn midrange(numbers: [F64]) -> F64 { ((numbers.min() else 0.0) + (numbers.max() else 0.0)) / 2.0 }

pub fn Frame.center(self) -> Point { Point { east: @east, north: @north, height: @ground } }

// `steepness` goes from 0 at the side to 1 overhead. `eastward`, `northward` and `upward` are where
// a meter's step each way goes on the canvas.
pub type Camera {
  pub readonly frame: Frame,
  pub readonly size: Pixel,
  pub readonly steepness: F64,
  center: Pixel,
  eastward: Pixel,
  northward: Pixel,
  upward: Pixel,
}

pub fn Camera.new(frame: Frame, orbit: Orbit, size: Pixel) -> Camera {
  (facing, tilt) = (orbit.facing.to_radians(), orbit.tilt.to_radians())
  room = size.y - top_margin - bottom_margin
  zoom = min(size.x / 2.3, room / (drum_height * tilt.cos() + 2.0 * tilt.sin()))
  (across, tall) = (zoom / frame.radius, zoom * drum_height * tilt.cos())
  Camera {
    frame,
    size,
    steepness: tilt.sin(),
    center: Pixel { x: size.x / 2.0, y: top_margin + (room + tall) / 2.0 },
    eastward: Pixel { x: facing.cos(), y: -facing.sin() * tilt.sin() } * across,
    northward: Pixel { x: -facing.sin(), y: -facing.cos() * tilt.sin() } * across,
    upward: Pixel { y: -tall / (frame.ceiling - frame.floor) },
  }
}

pub fn Camera.see(self, point: Point) -> Pixel {
  (east, north) = (point.east - @frame.east, point.north - @frame.north)
  Pixel {
    x: @center.x + @eastward.x * east + @northward.x * north,
    y: @center.y
      + @eastward.y * east
      + @northward.y * north
      + @upward.y * (point.height - @frame.floor),
  }
}

// The spot on the ground that's straight below a point.
pub fn Camera.see_below(self, point: Point) -> Pixel {
  @see(Point { ..point, height: @frame.ground })
}

// How many pixels there are between the floor and the ceiling. From overhead there are none.
pub fn Camera.tallness(self) -> F64 { -@upward.y * (@frame.ceiling - @frame.floor) }

// How much this is a map. It's 0 up to a tilt of 45°, and grows to 1 overhead.
pub fn Camera.flatness(self) -> F64 { max(2.0 * @steepness * @steepness - 1.0, 0.0) }

// The round numbers from `low` to `high`, at most `count` steps' worth, for a scale.
pub fn ticks(low: F64, high: F64, count: Int) -> List<F64> {
  least = (high - low) / F64(count)
  power = 10.0.pow(least.log10().floor())
  step = power * ([1.0, 2.0, 5.0].first_where(each => each * power >= least) else 10.0)
  var found = List<F64>()
  for number in (low / step).ceil().to_int_clamped()..=(high / step).floor().to_int_clamped() {
    found.push(F64(number) * step)
  }

  found
}
