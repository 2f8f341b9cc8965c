const flight = [Point {}, Point { east: 9000.0, north: -2000.0, height: 3000.0 }]

fn camera_at(facing: F64, tilt: F64) -> Camera {
  Camera(
    Frame.around(flight, 0.0, 0.0, 3000.0),
    Orbit { facing, tilt },
    Pixel { x: 800.0, y: 600.0 },
  )
}

test "from overhead it's a map, with north up, east to the right and one scale" {
  camera = camera_at(0.0, 90.0)
  step = camera.see(Point { east: 100.0, north: 100.0, height: 2000.0 }) - camera.see(Point {})
  expect step.x > 1.0 and step.y.is_near(-step.x, 0.001)
}

test "facing east, north is to the left and higher is up" {
  camera = camera_at(90.0, 0.0)
  step = camera.see(Point { north: 100.0, height: 100.0 }) - camera.see(Point {})
  expect step.x < -1.0 and step.y < -1.0
}

test "no drag takes the flight off the canvas" (right: i16, down: i16) {
  orbit = Orbit { facing: 0.0, tilt: 20.0 }.dragged(F64(right), F64(down))
  for point in flight {
    pixel = camera_at(orbit.facing, orbit.tilt).see(point)
    expect 0.0 < pixel.x < 800.0 and 0.0 < pixel.y < 600.0
  }
}

test "a flight that goes straight up still has ground" {
  expect Frame.around([Point {}], 0.0, 0.0, 1000.0).radius > 0.0
}

test "ticks are round numbers" {
  expect ticks(-300.0, 3010.0, 6) == [0.0, 1000.0, 2000.0, 3000.0]
  expect ticks(4.0, 1000.0, 5) == [200.0, 400.0, 600.0, 800.0, 1000.0]
}
