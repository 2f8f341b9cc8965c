// Paints the chart of wind speed against height: a dot for each pair, and a band for each layer.
import browser
import ../rules/layer { Layer }
import ../rules/path { meters }
import ../rules/sky { Sky }
import ../rules/wind { Wind }
import ../rules/words
import ./brush { Pen }
import ./camera { Pixel, ticks }
import ./sheets { color_of }

// The margins, in pixels. The one at the top stands for the sky that wasn't measured.
const left = 50.0
const right = 12.0
const above = 44.0
const below = 24.0

// The end of each band is kept for the arrow that shows its direction.
const arrow_room = 28.0

pub data Chart { size: Pixel, floor: Int, ceiling: Int, fastest: F64 }

pub fn Chart.new(sky: Sky, size: Pixel) -> Chart {
  speeds = sky.layers.flat_map(band => band.pairs().map(pair => pair.wind().speed()))
  Chart { size, floor: sky.floor, ceiling: sky.ceiling, fastest: max(speeds.max() else 0.0, 1.0) }
}

fn Chart.pixels_per_millimeter(self) -> F64 { (@size.y - above - below) / F64(@ceiling - @floor) }

pub fn Chart.y(self, height: Int) -> F64 {
  above + F64(@ceiling - height) * @pixels_per_millimeter()
}

fn Chart.x(self, speed: F64) -> F64 {
  left + (@size.x - left - right - arrow_room) * speed / @fastest
}

pub fn Chart.height_at(self, y: F64) -> Int {
  (F64(@ceiling) - (y - above) / @pixels_per_millimeter()).to_int_clamped()
}

fn Chart.strip(self, top: F64, bottom: F64) -> List<Pixel> {
  end = @size.x - right
  [
    Pixel { x: left, y: top },
    Pixel { x: end, y: top },
    Pixel { x: end, y: bottom },
    Pixel { x: left, y: bottom },
  ]
}

pub fn Chart.paint(self, pen: Pen, sky: Sky) {
  for band in sky.layers { @paint_band(pen, band) }
  for band in sky.layers { @paint_speeds(pen, band) }
  @paint_unmeasured(pen)
  @paint_scales(pen)
}

fn Chart.paint_band(self, pen: Pen, band: Layer) {
  (top, bottom) = (@y(band.top), @y(band.bottom))
  corners = @strip(top, bottom)
  brush.shape(pen, corners, color_of(band.wind, lightness: 0.91))
  if bottom - top > 3.0 { brush.line(pen, corners[2..], "white") }
  if bottom - top > 16.0 and band.wind.speed() >= words.calm_speed {
    paint_arrow(pen, band.wind, Pixel {
      x: @size.x - right - arrow_room / 2.0,
      y: (top + bottom) / 2.0,
    })
  }
}

fn Chart.paint_speeds(self, pen: Pen, band: Layer) {
  x = @x(band.wind.speed())
  ends = [Pixel { x, y: @y(band.top) }, Pixel { x, y: @y(band.bottom) }]
  brush.line(pen, ends, color_of(band.wind), width: 2.0)
  spots = band.pairs().map(pair => Pixel { x: @x(pair.wind().speed()), y: @y(pair.middle()) })
  brush.dots(pen, spots, 1.8, color_of(band.wind, lightness: 0.42))
}

// North is up, as on a map.
fn paint_arrow(pen: Pen, wind: Wind, center: Pixel) {
  [tip, one, other] = [0.0, 145.0, -145.0].map(turn => {
    step = brush.toward(wind.bearing() + turn)
    Pixel { x: step.east, y: -step.north } * 7.0
  }) else panic("there are three")

  color = color_of(wind, lightness: 0.42)
  brush.line(pen, [center - tip, center + tip], color, width: 1.5)
  brush.line(pen, [center + tip + one, center + tip, center + tip + other], color, width: 1.5)
}

fn Chart.paint_unmeasured(self, pen: Pen) {
  brush.line(pen, @strip(0.0, above)[2..], brush.slate, is_dashed: true)
  brush.label(pen, "No wind known", Pixel { x: (left + @size.x - right) / 2.0, y: above - 16.0 })
}

fn Chart.paint_scales(self, pen: Pen) {
  for height in ticks(meters(@floor), meters(@ceiling), 8) {
    spot = Pixel { x: left - 6.0, y: @y((height * 1000.0).to_int_clamped()) }
    brush.label(pen, words.tick(height), spot, align: :right)
  }

  for speed in ticks(0.0, @fastest, 4) {
    brush.label(pen, words.plain(speed), Pixel { x: @x(speed), y: @size.y - below / 2.0 })
  }
}
