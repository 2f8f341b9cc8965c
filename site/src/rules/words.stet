// How the page writes its measurements.
import ./path { Point, meters }
import ./wind { Wind }

const compass_points = [
  "north", "northeast", "east", "southeast", "south", "southwest", "west", "northwest",
]

// A wind that's slower than this many meters a second has no direction worth showing.
pub const calm_speed = 0.05

pub fn whole_meters(millimeters: Int) -> Text {
  meters(millimeters).round().to_int_clamped().with_commas()
}

pub fn height(millimeters: Int) -> Text { "{whole_meters(millimeters)} m" }
pub fn heights(from: Int, to: Int) -> Text { "{whole_meters(from)} to {height(to)}" }

pub fn distance(length: F64) -> Text {
  if length < 999.5 { "{length.to_fixed(0)} m" } else { "{(length / 1000.0).to_fixed(1)} km" }
}

// A round number of meters, for a scale.
pub fn tick(length: F64) -> Text {
  if length.abs() < 1000.0 { "{plain(length)} m" } else { "{plain(length / 1000.0)} km" }
}

pub fn plain(number: F64) -> Text { number.to_fixed(6).trim_end_chars("0").trim_end_chars(".") }

fn bare_tenths(speed: Int) -> Text { "{speed / 10}.{speed % 10}" }
pub fn tenths(speed: Int) -> Text { "{bare_tenths(speed)} m/s" }
pub fn rates(up: Int, down: Int) -> Text { "{bare_tenths(up)} up, {bare_tenths(down)} down" }
pub fn speed(wind: Wind) -> Text { "{wind.speed().to_fixed(1)} m/s" }

pub fn direction(bearing: F64) -> Str {
  compass_points[(bearing / 45.0).round().to_int_clamped(0, 8) % 8]
}

pub fn heading(wind: Wind) -> Text {
  if wind.speed() < calm_speed { return "nowhere (calm)" }
  "{direction(wind.bearing())} ({wind.bearing().round().to_int_clamped() % 360}°)"
}

pub fn duration(milliseconds: Int) -> Text {
  (seconds, minutes) = ((milliseconds + 500) / 1000, (milliseconds + 30_000) / 60_000)
  if seconds < 60 { return "{seconds} s" }
  if minutes < 60 { "{minutes} min" } else { "{minutes / 60} h {(minutes % 60).zero_pad(2)} min" }
}

// Where a point is, as seen from the launch.
pub fn place(point: Point) -> Text {
  if point.distance() < 0.5 { return "overhead" }
  "{distance(point.distance())} {direction(point.bearing())}"
}

// Where a point is, closely enough to search there.
pub fn east_and_north(point: Point) -> Text {
  "{offset(point.east, "east", "west")}, {offset(point.north, "north", "south")}"
}

// A length that rounds to nothing counts as forward.
fn offset(length: F64, forward: Str, backward: Str) -> Text {
  amount = distance(length.abs())
  "{amount} {if length < 0.0 and amount != distance(0.0) { backward } else { forward }}"
}
