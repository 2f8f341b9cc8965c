// Paints the sheets of wind.
import browser
import math { pi }
import ./brush { Pen }
import ./camera { Camera, Pixel }
import ./sheets { Sheet, color_of }

// As a part of the ground's radius.
const sheet_radius = 0.5

// The camera is never below a sheet, so painting from the ground up puts the nearest on top.
pub fn paint(pen: Pen, eye: Camera, stack: [Sheet], chosen: Size?, seconds: F64) {
  // On the map the sheets would pile into a tangle, so all but the chosen one fade away.
  others = (if chosen is none { 1.0 } else { 0.15 }) * (1.0 - eye.flatness())
  for sheet in stack {
    opacity = if chosen == sheet.layer { 1.0 } else { others }
    if opacity == 0.0 { continue }
    pen.global_alpha = opacity
    paint_sheet(pen, eye, sheet, chosen == sheet.layer, seconds)
  }
}

fn paint_sheet(pen: Pen, eye: Camera, sheet: Sheet, is_chosen: Bool, seconds: F64) {
  // From overhead a sheet would hide the map, so it shrinks and grows clearer.
  overhead = eye.steepness * eye.steepness
  oval = sheet.oval(eye.frame.radius * sheet_radius * (1.0 - 0.45 * overhead))
  rim = brush.circle.map(step => eye.see(oval.at(step)))
  solidity = if is_chosen { 1.0 } else { min(sheet.share * 10.0, 1.0) }
  brush.shape(
    pen,
    rim,
    color_of(sheet.wind, opacity: (0.52 - 0.36 * overhead) * solidity, lightness: 0.95),
  )
  brush.line(pen, rim, color_of(sheet.wind, opacity: 0.06 + 0.3 * solidity))

  // The ribbons take turns at three shades. Setting a color is slow, so each is set only once.
  for first, lightness in [0.56, 0.66, 0.76] {
    pen.fill_style = color_of(sheet.wind, opacity: 0.82 - 0.35 * overhead, lightness: lightness)
    for number in first..sheet.ribbon_count() by 3 {
      brush.outline(pen, tapered(sheet.ribbon(oval, number, seconds).map(point => eye.see(point))))
      pen.fill()
    }
  }
}

// A ribbon's outline. It's widest near its head, so that even a still picture shows its direction.
fn tapered(spine: [Pixel]) -> List<Pixel> {
  span = spine[spine.size - 1] - spine[0]
  sideways = Pixel { x: -span.y, y: span.x } * (1.5 / max(span.x.hypot(span.y), 30.0))
  var left = List<Pixel>(), right = List<Pixel>()
  for joint, middle in spine {
    part = F64(joint) / F64(spine.size - 1)
    left.push(middle + sideways * (part * part * pi).sin())
    right.push(middle - sideways * (part * part * pi).sin())
  }

  left + right.reversed()
}
