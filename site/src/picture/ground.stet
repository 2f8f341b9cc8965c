// Paints the ground with its compass and rings of distance, and the scale of heights.
import browser
import ../rules/path { Point }
import ../rules/words
import ./brush { Pen }
import ./camera { Camera, Pixel, ticks }

const pencil = "rgb(120 105 75 / 0.3)"

pub fn paint(pen: Pen, eye: Camera) {
  rim = ring(eye, eye.frame.center(), eye.frame.radius)
  brush.shape(pen, rim.map(pixel => pixel + Pixel { y: eye.tallness() / 70.0 }), "#d9ccae")
  brush.shape(pen, rim, "#f7f0dd")
  brush.line(pen, rim, pencil)
  if not eye.is_edge_on { paint_distances(pen, eye, rim) }
  paint_compass(pen, eye)
}

fn ring(eye: Camera, center: Point, radius: F64) -> List<Pixel> {
  brush.circle.map(step => eye.see_below(center + step * radius))
}

fn paint_distances(pen: Pen, eye: Camera, rim: [Pixel]) {
  center = eye.frame.center()
  distances = ticks(0.0, center.distance() + eye.frame.radius * 0.92, 5)[1..]
  pen.save()
  brush.outline(pen, rim)
  pen.clip()
  for distance in distances { brush.line(pen, ring(eye, Point {}, distance), pencil) }
  pen.restore()

  for distance in distances {
    spots = brush.circle
      .map(step => step * distance)
      .filter(spot => (spot - center).distance() < eye.frame.radius * 0.86)

    // The label goes on the near side of its ring, where the flights seldom are.
    nearest =
      spots.map(spot => eye.see_below(spot)).max_by(pixel => pixel.y.to_int_clamped()) else continue
    brush.label(pen, words.tick(distance), nearest, color: "#766846")
  }
}

fn paint_compass(pen: Pen, eye: Camera) {
  for quarter, letter in ["N", "E", "S", "W"] {
    middle = eye.see(eye.frame.center())
    out = eye.see(eye.frame.center() + brush.toward(F64(quarter) * 90.0) * eye.frame.radius)
      - middle
    length = out.x.hypot(out.y)

    // From the side, the near letter and the far one would land on each other.
    if length > 20.0 {
      brush.label(pen, letter, middle + out * (1.0 + 16.0 / length))
    }
  }
}

// A dashed lid at the highest reading. From overhead it would only hide the ground's rim.
pub fn paint_ceiling(pen: Pen, eye: Camera, height: Int) {
  if eye.tallness() < 120.0 { return }
  rim = ring(eye, eye.frame.center(), eye.frame.radius)
    .map(pixel => pixel - Pixel { y: eye.tallness() })
  brush.shape(pen, rim, "rgb(255 255 255 / 0.14)")
  brush.line(pen, rim, "rgb(65 80 107 / 0.4)", is_dashed: true)
  back = rim.min_by(pixel => pixel.y.to_int_clamped()) else panic("a ring has points")
  spot = Pixel { x: eye.size.x / 2.0, y: back.y - 12.0 }
  brush.label(pen, "Highest reading, {words.height(height)}. The flock stops here.", spot)
}

// A mast over the launch, from the lowest reading to the highest.
pub fn paint_mast(pen: Pen, eye: Camera) {
  (foot, top) = (eye.see_below(Point {}), eye.see(Point { height: eye.frame.ceiling }))
  brush.line(pen, [foot, top], "rgb(65 80 107 / 0.45)")
  brush.dots(pen, [foot], 3.0, brush.slate)
  brush.label(pen, "Launch", foot + Pixel { x: -8.0, y: 4.0 }, align: :right)
  if eye.tallness() < 120.0 { return }

  for height in ticks(eye.frame.floor, eye.frame.ceiling, 7) {
    spot = eye.see(Point { height })
    if foot.y - spot.y < 12.0 { continue }
    brush.line(pen, [spot, spot - Pixel { x: 5.0 }], brush.slate)
    brush.label(pen, words.tick(height), spot - Pixel { x: 8.0 }, align: :right)
  }
}
