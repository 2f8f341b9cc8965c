test "lengths round before they change unit" {
  expect [999.4, 999.6, 41_260.0].map(distance) == ["999 m", "1.0 km", "41.3 km"]
  expect [0.0, 0.5, 500.0, 1500.0, 20_000.0].map(tick)
    == ["0 m", "0.5 m", "500 m", "1.5 km", "20 km"]
  expect heights(-400, 12_345_600) == "0 to 12,346 m"
}

test "a direction is the nearest point of the compass" {
  expect [22.0, 23.0, 270.0, 338.0].map(each => "{direction(each)}")
    == ["north", "northeast", "west", "north"]
  expect heading(Wind { east: -1, north: 9000 }) == "north (0°)"
  expect heading(Wind { east: 0, north: 0 }) == "nowhere (calm)"
}

test "durations round before they change unit" {
  expect [59_400, 59_600, 3_590_000, 7_500_000].map(duration)
    == ["59 s", "1 min", "1 h 00 min", "2 h 05 min"]
}

test east_and_north {
  Point { east: 41_312.0, north: -32_656.0 } => "41.3 km east, 32.7 km south"
  Point { east: -999.6, north: 999.4 }       => "1.0 km west, 999 m north"
  Point { east: -0.4, north: -0.0 }          => "0 m east, 0 m north"
  Point { east: -0.6, north: -0.6 }          => "1 m west, 1 m south"
}
