import ./helpers { reading }
import ./track { Reading, usable_pairs }

fn bands(readings: [Reading]) -> List<(Int, Int)> {
  Sky(usable_pairs(readings)).layers.map(each => (each.bottom / 1000, each.top / 1000))
}

test "on a steady climb, layers meet at the readings" {
  readings = [reading(0, 100, 0, 0), reading(60, 400, 60, 0), reading(120, 1000, 600, 0)]
  expect bands(readings) == [(100, 400), (400, 1000)]
}

test "the layers on either side of a bad fix share its heights" {
  readings = [
    reading(0, 0, 0, 0),
    reading(60, 300, 60, 0),
    reading(120, 99_999, 0, 0),
    reading(180, 700, 0, 0),
    reading(240, 1200, 600, 0),
  ]
  expect bands(readings) == [(0, 500), (500, 1200)]
}

test "the way down can reach below the launch" {
  readings = [reading(0, 500, 0, 0), reading(60, 900, 60, 0), reading(120, 100, 600, 0)]
  expect bands(readings) == [(100, 700), (700, 900)]
}

test "pairs at the same height share a layer, and the longer one counts for more" {
  sky = Sky(usable_pairs([reading(0, 0, 0, 0), reading(90, 400, 90, 0), reading(120, 0, 360, 0)]))
  expect sky.layers.map(each => (each.pairs.size, each.wind().east)) == [(2, 3000)]
}
