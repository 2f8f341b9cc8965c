// Paints the flight that the log recorded.
import browser
import ../rules/descent
import ../rules/path { Point, point_of }
import ../rules/track { Pair }
import ./brush { Pen }
import ./camera { Camera, Pixel }

const red = "#d6341f"

pub fn paint_shadow(pen: Pen, eye: Camera, pairs: [Pair]) {
  shadow = pairs.flat_map(pair => [pair.from, pair.to]).map(each => eye.see_below(point_of(each)))
  brush.line(pen, shadow, "rgb(214 52 31 / 0.45)", width: 1.5)
}

// Only usable pairs are drawn solid. A dashed line bridges the others, so a bad fix never shows.
pub fn paint(pen: Pen, eye: Camera, pairs: [Pair]) {
  var stretch = List<Pixel>()
  for at, pair in pairs {
    if stretch.is_empty() { stretch.push(eye.see(point_of(pair.from))) }
    end = eye.see(point_of(pair.to))
    stretch.push(end)
    if pairs.get(at + 1) is some(next) {
      if next.from == pair.to { continue }
      brush.line(pen, [end, eye.see(point_of(next.from))], red, is_dashed: true)
    }

    brush.line(pen, stretch, brush.edging, width: 4.5)
    brush.line(pen, stretch, red, width: 2.5)
    stretch.clear()
  }
}

// The fall after the signal was lost, with a cross where it should land.
pub fn paint_unlogged_fall(pen: Pen, eye: Camera, fall: [Point]) {
  landing = fall[fall.size - 1]
  way = descent.trail_to(fall, landing.height).map(point => eye.see(point))
  brush.line(pen, way, brush.edging, width: 4.5)
  brush.line(pen, way, red, width: 2.5, is_dashed: true)
  brush.cross(pen, eye.see(landing), Pixel { x: 5.0, y: 5.0 }, red)
}
