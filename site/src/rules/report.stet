// The rows of the two tables, which show what became of every pair of readings.
import csv
import fields { Fields }
import ./pairing { flaws_in, is_usable }
import ./path { meters }
import ./sky { Sky }
import ./track { Flaw, Pair, Reading, is_in_order }
import ./words

// Heights are in millimeters, and speeds in meters a second. Layers are numbered from 1.
pub data LayerRow { number: Int, bottom: Int, top: Int, speed: F64, toward: Text, pairs: Int }
pub LayerRow is Fields

// A pair that was set aside has no wind and no layer.
pub data PairRow {
  number: Int,
  lines: Text,
  from: Int,
  to: Int,
  status: Text = "Used",
  speed: F64? = none,
  toward: Text = "",
  layer: Int? = none,
}

pub PairRow is Fields

pub fn layer_rows(sky: Sky) -> List<LayerRow> {
  List.filled_by(sky.layers.size, at => {
    band = sky.layers[at]
    (speed, toward) = (band.wind.speed(), words.heading(band.wind))
    LayerRow {
      number: at + 1,
      bottom: band.bottom,
      top: band.top,
      speed,
      toward,
      pairs: band.pairs().size,
    }
  })
}

pub fn pair_rows(readings: [Reading], sky: Sky) -> List<PairRow> {
  proved require is_in_order(readings)
  claim result.size == readings.size - 1

  // Just the usable pairs are listed with a layer, and it's the one that holds their middle height.
  claim every at, row in result {
    (from, to) = (readings[at], readings[at + 1])
    match row.layer {
      none => not is_usable(readings, at + 1)
      some(number) => is_usable(readings, at + 1)
        and sky.layer_at((from.height + to.height).floor_div(2)) is some(found)
        and number == found + 1
    }
  }

  flaws = flaws_in(readings)
  List.filled_by(readings.size - 1, at => pair_row(at + 1, readings, flaws[at], sky))
}

fn pair_row(number: Int, readings: [Reading], flaw: Flaw?, sky: Sky) -> PairRow {
  (from, to) = (readings[number - 1], readings[number])
  row = PairRow { number, lines: "{from.line} and {to.line}", from: from.height, to: to.height }
  if flaw is some(found) { return PairRow { ..row, status: found.reason } }
  pair = Pair { from, to }
  at = sky.layer_at(pair.middle()) else panic("every usable pair is in a layer")
  PairRow { ..row, speed: pair.wind().speed(), toward: words.heading(pair.wind()), layer: at + 1 }
}

pub fn layers_csv(sky: Sky) -> Text {
  var writer = csv.Writer.for_programs(',')
  writer.write_row(["layer", "bottom (m)", "top (m)", "eastward (m/s)", "northward (m/s)", "pairs"])
  for at, band in sky.layers {
    writer.write_cell("{at + 1}")
    for amount in [Int(band.bottom), Int(band.top), band.wind.east, band.wind.north] {
      writer.write_cell(words.plain(meters(amount)))
    }

    writer.write_cell("{band.pairs().size}")
    writer.end_row()
  }

  writer.take_text()
}
