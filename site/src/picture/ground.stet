// Paints the ground with its compass and rings of distance, and the scale of heights.
import browser
import ../rules/path { Point }
import ../rules/words
import ./brush { Pen }
import ./camera { Camera, Pixel, ticks }
import ./labels

const pencil = "rgb(120 105 75 / 0.3)"

// With fewer pixels than this between the floor and the ceiling, heights can't be made out.
const least_tallness = 120.0

pub fn paint(pen: Pen, eye: Camera) {
  rim = ring(eye, eye.frame.center(), eye.frame.radius)
  brush.shape(pen, rim.map(pixel => pixel + Pixel { y: eye.tallness() / 70.0 }), "#d9ccae")
  brush.shape(pen, rim, "#f7f0dd")
  brush.line(pen, rim, pencil)
  pen.save()
  pen.clip()
  for distance in ring_distances(eye) { brush.line(pen, ring(eye, Point {}, distance), pencil) }
  pen.restore()
}

// These go over everything else, so that no sheet hides them.
pub fn paint_labels(pen: Pen, eye: Camera, busy: [Pixel]) {
  launch = eye.see_below(Point {})
  brush.dots(pen, [launch], 3.0, brush.slate)
  brush.label(pen, "Launch", launch + Pixel { x: -8.0, y: 4.0 }, align: :right)
  paint_compass(pen, eye)
  if eye.steepness > 0.15 { label_rings(pen, eye, busy) }
  if eye.tallness() >= least_tallness { paint_mast(pen, eye) }
}

fn ring(eye: Camera, center: Point, radius: F64) -> List<Pixel> {
  brush.circle.map(step => eye.see_below(center + step * radius))
}

fn ring_distances(eye: Camera) -> List<F64> {
  furthest = eye.frame.center().distance() + eye.frame.radius * 0.92
  ticks(0.0, furthest, if eye.size.x < 500.0 { 3 } else { 5 }).filter(each => each > 0.0)
}

// Each label goes on the near side of its ring, clear of the busy pixels.
fn label_rings(pen: Pen, eye: Camera, busy: [Pixel]) {
  for distance in ring_distances(eye) {
    spots = brush.circle.map(step => step * distance)
    inside = spots.filter(spot => (spot - eye.frame.center()).distance() < eye.frame.radius * 0.86)
    pixels = inside.map(spot => eye.see_below(spot)).sorted_by(pixel => -pixel.y.to_int_clamped())
    width = pen.measure_text(words.tick(distance)).width
    nearest = pixels.first_where(pixel => not labels.covers(pixel, width, busy)) else continue
    brush.label(pen, words.tick(distance), nearest, color: "#766846")
  }
}

fn paint_compass(pen: Pen, eye: Camera) {
  for quarter, letter in ["N", "E", "S", "W"] {
    middle = eye.see(eye.frame.center())
    out = eye.see(eye.frame.center() + brush.toward(F64(quarter) * 90.0) * eye.frame.radius)
      - middle
    length = out.x.hypot(out.y)

    // From the side, the near letter and the far one would land on each other.
    if length > 20.0 {
      brush.label(pen, letter, middle + out * (1.0 + 16.0 / length))
    }
  }
}

// A dashed lid at the highest reading. From overhead it would only hide the ground's rim.
pub fn paint_ceiling(pen: Pen, eye: Camera, height: Int) {
  if eye.tallness() < least_tallness { return }
  middle = Point { ..eye.frame.center(), height: eye.frame.ceiling }
  rim = brush.circle.map(step => eye.see(middle + step * eye.frame.radius))
  brush.shape(pen, rim, "rgb(255 255 255 / 0.14)")
  brush.line(pen, rim, "rgb(65 80 107 / 0.4)", is_dashed: true)
  back = rim.min_by(pixel => pixel.y.to_int_clamped()) else panic("a ring has points")
  spot = Pixel { x: eye.size.x / 2.0, y: back.y - 12.0 }
  brush.label(pen, "Highest usable reading: {words.height(height)}", spot)
}

// The scale of heights stands on the left edge of the ground, however the sky is turned.
fn paint_mast(pen: Pen, eye: Camera) {
  rim = ring(eye, eye.frame.center(), eye.frame.radius)
  x = rim.map(pixel => pixel.x).min() else panic("a ring has points")
  foot = Pixel { x, y: eye.see(Point { ..eye.frame.center(), height: eye.frame.floor }).y }
  brush.line(pen, [foot, foot - Pixel { y: eye.tallness() }], "rgb(65 80 107 / 0.45)")

  has_room_outside = x > 56.0
  outward = Pixel { x: if has_room_outside { -1.0 } else { 1.0 } }
  for height in ticks(eye.frame.floor, eye.frame.ceiling, 7) {
    spot = Pixel { x, y: eye.see(Point { ..eye.frame.center(), height }).y }
    if foot.y - spot.y < 24.0 { continue }
    brush.line(pen, [spot, spot + outward * 5.0], brush.slate)
    brush.label(
      pen,
      words.tick(height),
      spot + outward * 8.0,
      align: if has_room_outside { :right } else { :left },
    )
  }
}
