import ./parsing/parser { parse }
import ./sky { Sky }

test "the layers that are found are the winds that the log was flown through" {
  sky = Sky(parse(Sample.corkscrew.csv()).pairs, 60)
  for band in corkscrew_winds {
    found =
      sky.layer_at(((band.top - 1500.0) * 1000.0).to_int_clamped()) else panic("it's measured")
    expect (F64(sky.layers[found].top) / 1000.0).is_near(band.top, 350.0)
    expect sky.layers[found].wind.speed().is_near(band.speed, 1.5)
    expect sky.layers[found].wind.bearing().is_near(band.bearing, 6.0)
  }
}

test "the sea breeze's bad fix at 65 km doesn't raise its sky" {
  log = parse(Sample.sea_breeze.csv())
  expect (log.readings.size, log.pairs.size, log.skipped.size) == (21, 17, 1)
  expect Sky(log.pairs, 0).ceiling == 3_010_000
}

test "the jet stream's log follows the parachute down" {
  log = parse(Sample.jet_stream.csv())
  expect log.pairs.size == log.readings.size - 1
  expect log.readings[log.pairs.size].height < 500_000
}
