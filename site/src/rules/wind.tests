test "a wind is distance over time" {
  wind = Wind.of_drift(-180_000, 240_000, 60_000)
  expect wind == Wind { east: -3000, north: 4000 }
  expect wind.speed() == 5.0
  expect wind.bearing().is_near(323.13, 0.01)
}

test "a difference of exactly the tolerance is within it" {
  (one, other) = (Wind { east: 1000, north: 1000 }, Wind { east: 4000, north: 5000 })
  expect one.is_within(50, other)
  expect not one.is_within(49, other)
}

test "winds of one speed that blow opposite ways aren't alike" {
  expect not Wind { east: 3000, north: 0 }.is_within(59, Wind { east: -3000, north: 0 })
}
