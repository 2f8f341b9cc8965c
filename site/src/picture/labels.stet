// Finds room for labels, so that they don't hide what people are searching for.
import ./camera { Pixel }

// In pixels. The width is that of "10.0 up, 15.0 down".
pub const line_height = 16.0
const mark_width = 124.0

// Whether a label that's centered here would cover any of the busy pixels.
pub fn covers(middle: Pixel, width: F64, busy: [Pixel]) -> Bool {
  busy.any(pixel => {
    (pixel.x - middle.x).abs() < width / 2.0 and (pixel.y - middle.y).abs() < line_height * 0.75
  })
}

// Each mark's label goes above or below it, in the nearest room on a canvas of this size. If it has
// to cover something, that's busy pixels and not another label.
pub fn beside_marks(marks: [Pixel], busy: [Pixel], size: Pixel) -> List<Pixel> {
  var placed = List<Pixel>()
  for mark in marks {
    x = max(min(mark.x, size.x - mark_width / 2.0), mark_width / 2.0)
    gaps = List.filled_by(8, at => 28.0 + line_height * F64(at))
    spots = gaps.flat_map(gap => [Pixel { x, y: mark.y - gap }, Pixel { x, y: mark.y + gap }])
    best = spots.min_by(spot => {
      is_cut_off = not (line_height <= spot.y <= size.y - line_height)
      (is_cut_off, covers(spot, 2.0 * mark_width, placed), covers(spot, mark_width, busy))
    })

    placed.push(best else panic("there are spots"))
  }

  placed
}
