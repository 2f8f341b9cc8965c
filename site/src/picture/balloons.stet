// Paints the flock, the trails that it leaves in the air, and its landings.
import browser
import math { pi }
import ../rules/flock { Flock }
import ../rules/marks { Mark }
import ../rules/path { Point }
import ../rules/timeline
import ../rules/words
import ./brush { Pen }
import ./camera { Camera, Pixel }
import ./labels

const ink = "#0c0e14"
const search_blue = "#0a66d6"

pub fn paint(pen: Pen, eye: Camera, flying: Flock, time: Int) {
  // Each trail is faint, so the ink is darkest where most balloons went.
  pen.line_width = 0.5
  pen.stroke_style = "rgb(12 14 20 / 0.045)"
  for trail in timeline.trails_at(flying, time) {
    brush.outline(pen, trail.map(point => eye.see(point)))
    pen.stroke()
  }

  // On the map the trails run over the landings, so they're washed pale.
  brush.fade(pen, eye.size, 0.85 * eye.flatness())

  size = (min(eye.size.x, eye.size.y) / 330.0).clamp(1.4, 3.2)
  paint_balloons(pen, timeline.places_at(flying, time, :rising).map(place => eye.see(place)), size)
  paint_parachutes(
    pen,
    timeline.places_at(flying, time, :falling).map(place => eye.see(place)),
    size,
  )

  // A balloon that has landed is only a speck. They go on last, so that nothing hides them.
  paint_stain(pen, eye, timeline.places_at(flying, time, :landed), "rgb(12 14 20 / 0.6)")
}

pub fn paint_search_circle(pen: Pen, eye: Camera, center: Point, rim: [Point]) {
  ring = rim.map(point => eye.see(point))
  brush.line(pen, ring, brush.edging, width: 3.5)
  brush.line(pen, ring, search_blue, width: 2.0)
  brush.dots(pen, [eye.see(center)], 4.0, brush.edging)
  brush.dots(pen, [eye.see(center)], 2.75, search_blue)
}

pub fn paint_marks(pen: Pen, eye: Camera, earlier: [Mark]) {
  for mark in earlier { paint_stain(pen, eye, mark.specks, "rgb(45 70 130 / 0.16)") }
}

pub fn label_marks(pen: Pen, eye: Camera, earlier: [Mark], busy: [Pixel]) {
  centers = earlier.map(mark => eye.see(mark.center))
  spots = labels.beside_marks(centers, busy, eye.size)
  for at, spot in spots {
    edge = Pixel { y: (centers[at].y - spot.y).sign() * labels.line_height / 2.0 }
    brush.line(pen, [centers[at], spot + edge], brush.slate)
  }

  for at, mark in earlier {
    brush.label(pen, words.rates(mark.climb_rate, mark.fall_rate), spots[at])
  }
}

// A speck on the ground below each of these points.
fn paint_stain(pen: Pen, eye: Camera, points: [Point], color: Str) {
  pen.fill_style = color
  for point in points {
    speck = eye.see_below(point)
    pen.fill_rect(speck.x - 1.0, speck.y - 0.75, 2, 1.5)
  }
}

fn paint_balloons(pen: Pen, spots: [Pixel], size: F64) {
  pen.fill_style = ink
  pen.stroke_style = "rgb(255 255 255 / 0.4)"
  for spot in spots {
    pen.begin_path()
    pen.arc(spot.x, spot.y, size, 0.2 * pi, 0.8 * pi, true)
    pen.line_to(spot.x, spot.y + size * 1.6)
    pen.close_path()
    pen.fill()
    pen.stroke()
  }
}

// A falling balloon is an amber canopy, with its cords meeting below.
fn paint_parachutes(pen: Pen, spots: [Pixel], size: F64) {
  pen.fill_style = "#ffb627"
  pen.stroke_style = "rgb(70 40 0 / 0.8)"
  for spot in spots {
    pen.begin_path()
    pen.arc(spot.x, spot.y, size * 1.3, 0, pi, true)
    pen.fill()
    pen.line_to(spot.x, spot.y + size * 1.6)
    pen.close_path()
    pen.stroke()
  }
}
