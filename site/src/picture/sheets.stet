// The shape of each layer's sheet, and of the ribbons that stream across it.
import ../rules/ascent
import ../rules/layer { Layer }
import ../rules/path { Point, meters, point_of }
import ../rules/sky { Sky }
import ../rules/wind { Wind }
import ../rules/words

// Sheets that are closer than the sky's depth over this would be a blur, so some are left out.
const most_sheets = 120
const ribbons_in_all = 360.0
const ribbon_joints = 10

// `spot` is where the real balloon crossed the middle of the layer. `share` is the layer's part of
// the sky's depth, and `pace` is its speed as a part of the fastest layer's. `reach` is the step
// from `spot` to where the flock crosses, or would if it went so high.
pub data Sheet {
  layer: Size,
  wind: Wind,
  spot: Point,
  share: F64,
  pace: F64,
  reach: Point = Point {},
}

pub fn sheets_of(sky: Sky, chosen: Size? = none) -> List<Sheet> {
  // A sheet shows its own layer's wind, at a height that's in that layer.
  claim every sheet in result {
    sky.layers.get(sheet.layer) is some(band)
      and sheet.wind == band.wind
      and sheet.spot.height == meters(band.middle())
      and band.holds(band.middle())
  }

  // However they're thinned out, the lowest layer and the chosen one have theirs.
  claim result.size > 0 and result[0].layer == 0
  claim if chosen is some(at) and at < sky.layers.size {
    any sheet in result { sheet.layer == at }
  }

  depth = sky.ceiling - sky.floor
  fastest = max(sky.layers.map(each => each.wind.speed()).max() else 0.0, 1.0)
  var found = List<Sheet>(), lowest_free: Int = sky.floor
  for at, each in sky.layers {
    if each.middle() < lowest_free and at != chosen { continue }
    lowest_free = each.middle() + depth / most_sheets
    (share, pace) = (F64(each.top - each.bottom) / F64(depth), each.wind.speed() / fastest)
    found.push(Sheet { layer: at, wind: each.wind, spot: crossing(each), share, pace })
  }

  found
}

// If the balloon crossed the layer both ways, this takes the way up.
fn crossing(band: Layer) -> Point {
  pair = band.pairs()
      .min_by(each => (not each.is_climbing(), (each.middle() - band.middle()).abs()))
    else panic("a layer has a pair")
  ends = [pair.from, pair.to].sorted_by(reading => reading.height).map(point_of)
  Point { ..ascent.at_height(ends, meters(band.middle())), height: meters(band.middle()) }
}

// Stretches a sheet, so that this path goes through it as well as the real one.
pub fn Sheet.reaching(self, route: [Point]) -> Sheet {
  Sheet { ..self, reach: Point { ..ascent.at_height(route, @spot.height) - @spot, height: 0.0 } }
}

// The hue says which way a wind blows, so winds that are alike look alike. A light one is grayer.
pub fn color_of(wind: Wind, opacity: F64 = 1.0, lightness: F64 = 0.64) -> Text {
  chroma = min(0.14, 0.55 * (1.0 - lightness)) * min(wind.speed() / 6.0, 1.0).sqrt()
  hue = (wind.bearing() + 185.0).floor_mod(360.0)
  "oklch({lightness.to_fixed(2)} {chroma.to_fixed(3)} {hue.to_fixed(0)} / {opacity.to_fixed(2)})"
}

// A level oval, given by its center and the two steps from there to its edge.
pub data Oval { center: Point, along: Point, across: Point }

pub fn Oval.at(self, step: Point) -> Point { @center + @along * step.east + @across * step.north }

pub fn Sheet.oval(self, radius: F64) -> Oval {
  gap = @reach.distance()
  way = if gap > 0.0 { @reach / gap } else { Point { east: 1.0 } }
  Oval {
    center: @spot + @reach / 2.0,
    along: way * (radius + gap / 3.0),
    across: left_of(way) * radius,
  }
}

pub fn Sheet.ribbon_count(self) -> Int {
  if @wind.speed() < words.calm_speed { 0 } else { (@share * ribbons_in_all).to_int_clamped(3, 70) }
}

// The line down the middle of one ribbon at one moment, from its tail to its head. Each ribbon
// keeps to a lane across the oval, and starts again once it has slid off the far side.
pub fn Sheet.ribbon(self, oval: Oval, number: Int, seconds: F64) -> List<Point> {
  luck = (F64(number + @layer * 17) * 0.618034).floor_mod(1.0)
  downwind = Point { east: F64(@wind.east), north: F64(@wind.north) } / (@wind.speed() * 1000.0)
  sideways = left_of(downwind) * oval.across.distance()
  (entry, exit) = oval.lane(downwind, 1.94 * (F64(number) + 0.5) / F64(@ribbon_count()) - 0.97)

  // Lengths along the lane are measured in the oval's short radius, so every lane keeps one speed.
  lane = (exit - entry).distance() / oval.across.distance()
  length = (0.7 + 0.8 * @pace) * (0.7 + 0.6 * (luck * 7.0).floor_mod(1.0))
  head = (luck * (lane + length) + seconds * 0.9 * @pace).floor_mod(lane + length)
  (from, to) = (max(head - length, 0.0), min(head, lane))

  List.filled_by(ribbon_joints + 1, joint => {
    gone = from + (to - from) * F64(joint) / F64(ribbon_joints)
    slack = 0.035 * min(min(gone, lane - gone) * 3.0, 1.0)
    flutter = slack * (gone * 5.0 - seconds * 1.2 + F64(number) * 0.2).sin()
    entry + (exit - entry) * (gone / lane) + sideways * flutter
  })
}

fn left_of(step: Point) -> Point { Point { east: -step.north, north: step.east } }
fn dot(one: Point, other: Point) -> F64 { one.east * other.east + one.north * other.north }

// Where a line that runs downwind enters and leaves the oval. `offset` goes from -1 to 1 across it.
fn Oval.lane(self, downwind: Point, offset: F64) -> (Point, Point) {
  squeezed = Point {
    east: dot(downwind, @along) / dot(@along, @along),
    north: dot(downwind, @across) / dot(@across, @across),
  }

  ahead = squeezed / squeezed.distance()
  (middle, half) = (left_of(ahead) * offset, ahead * (1.0 - offset * offset).sqrt())
  (@at(middle - half), @at(middle + half))
}
