import ../rules/helpers { climb_through, reading }
import ../rules/pairing { usable_pairs }

test "each layer's sheet is centered on the flight, halfway up the layer" {
  found = sheets_of(Sky(usable_pairs(climb_through([2, 4, 12])), 20))
  expect found.map(sheet => sheet.spot)
    == [Point { east: 200.0, height: 500.0 }, Point { east: 1200.0, height: 1250.0 }]
  expect found.map(sheet => sheet.pace) == [0.25, 1.0]
}

test "ribbons stream downwind, at a speed that matches the wind's" {
  pace = each(0.5, 1.0)
  sheet = Sheet {
    layer: 0,
    wind: Wind { east: -3000, north: 4000 },
    spot: Point {},
    share: 0.1,
    pace,
  }

  oval = Oval { center: Point {}, along: Point { east: 3000.0 }, across: Point { north: 1000.0 } }
  step = sheet.ribbon(oval, 18, 0.5)[ribbon_joints] - sheet.ribbon(oval, 18, 0.0)[ribbon_joints]
  expect step.bearing().is_near(323.0, 8.0)
  expect step.distance().is_near(450.0 * pace, 5.0)
}

test "ribbons keep to their own sheet" (east: i16, north: i16, tenths: u16) {
  spot = Point { east: 50.0, height: 700.0 }
  sheet = Sheet { layer: 3, wind: Wind { east, north }, spot, share: 0.02, pace: 1.0 }
  for number in 0..sheet.ribbon_count() {
    spine = sheet.ribbon(sheet.oval(100.0), number, F64(tenths) / 10.0)
    expect spine.all(point => point.height == 700.0 and (point - spot).distance() < 101.0)
  }
}

test "still air has a sheet but no ribbons" {
  expect sheets_of(Sky(usable_pairs(climb_through([0])), 0)).map(sheet => sheet.ribbon_count())
    == [0]
}

test "a sky of very many layers is thinned out evenly" {
  sky = Sky(usable_pairs(climb_through(List.filled_by(360, at => at % 2))), 0)
  expect sheets_of(sky).map(sheet => Int(sheet.layer)) == List.filled_by(120, at => at * 3)
}

test "a sheet stretches to lie under both the flight and the flock" {
  sheet = sheets_of(Sky(usable_pairs(climb_through([2])), 0))[0]
  oval = sheet.reaching([Point {}, Point { east: 800.0, height: 500.0 }]).oval(100.0)
  expect oval.at(Point { east: -1.0 }).east < 100.0 and oval.at(Point { east: 1.0 }).east > 400.0
}
