// The strokes that all of the pictures share.
import browser
import math { tau }
import ../rules/path { Point }
import ./camera { Pixel }

pub type Pen = CanvasRenderingContext2D

pub const slate = "#41506b"

// This goes under a line, and a little wider, so that the line stands out over anything.
pub const edging = "rgb(255 255 255 / 0.85)"

pub fn size_of(element: HTMLElement) -> Pixel {
  Pixel { x: F64(element.client_width), y: F64(element.client_height) }
}

// Wipes a canvas, and gives a pen that draws sharply on it in CSS pixels.
pub fn fresh_pen(canvas: HTMLCanvasElement, size: Pixel) -> Pen? {
  if size.x < 1.0 or size.y < 1.0 { return none }
  sharpness = min(window.device_pixel_ratio, 2.0)
  width = (size.x * sharpness).round().to_int_clamped()
  height = (size.y * sharpness).round().to_int_clamped()
  if canvas.width != width { canvas.width = width }
  if canvas.height != height { canvas.height = height }

  pen = try canvas.get_context("2d")
  pen.set_transform(sharpness, 0, 0, sharpness, 0, 0)
  pen.clear_rect(0, 0, size.x + 1.0, size.y + 1.0)
  pen.line_join = :round
  pen.font = "12px system-ui, sans-serif"
  pen.text_baseline = :middle
  pen
}

// Rubs out this share of all that has been painted so far.
pub fn fade(pen: Pen, size: Pixel, share: F64) {
  pen.save()
  pen.global_composite_operation = :destination_out
  pen.fill_style = "rgb(0 0 0 / {share.to_fixed(2)})"
  pen.fill_rect(0, 0, size.x, size.y)
  pen.restore()
}

// Starts a new path through these pixels.
pub fn outline(pen: Pen, pixels: [Pixel]) {
  pen.begin_path()
  for pixel in pixels { pen.line_to(pixel.x, pixel.y) }
}

pub fn line(pen: Pen, pixels: [Pixel], color: Str, width: F64 = 1.0, is_dashed: Bool = false) {
  outline(pen, pixels)
  pen.save()
  if is_dashed { pen.set_line_dash([4, 4]) }
  pen.stroke_style = color
  pen.line_width = width
  pen.stroke()
  pen.restore()
}

// `arm` is the step from the middle to one of the four tips.
pub fn cross(pen: Pen, middle: Pixel, arm: Pixel, color: Str) {
  other = Pixel { x: -arm.y, y: arm.x }
  strokes = [middle - arm, middle + arm, middle, middle - other, middle + other]
  line(pen, strokes, edging, width: 5.0)
  line(pen, strokes, color, width: 2.5)
}

pub fn shape(pen: Pen, pixels: [Pixel], color: Str) {
  outline(pen, pixels)
  pen.fill_style = color
  pen.fill()
}

pub fn dots(pen: Pen, pixels: [Pixel], radius: F64, color: Str) {
  pen.fill_style = color
  for pixel in pixels {
    pen.begin_path()
    pen.arc(pixel.x, pixel.y, radius, 0, tau)
    pen.fill()
  }
}

// Text with a pale edge, so that it can be read over anything.
pub fn label(pen: Pen, text: Str, at: Pixel, align: CanvasTextAlign = :center, color: Str = slate) {
  pen.text_align = align
  pen.line_width = 3
  pen.stroke_style = "rgb(250 250 247 / 0.7)"
  pen.stroke_text(text, at.x, at.y)
  pen.fill_style = color
  pen.fill_text(text, at.x, at.y)
}

// A step of one along the ground, toward a bearing in degrees.
pub fn toward(bearing: F64) -> Point {
  Point { east: bearing.to_radians().sin(), north: bearing.to_radians().cos() }
}

// A level circle of radius 1, which ends where it starts.
pub const circle: List<Point> = List.filled_by(91, at => toward(F64(at) * 4.0))
