// The ways that people put a unit in a heading, and the words that they put around it.
fn headings_for(name: Str, unit: Str) -> List<Text> {
  names: List<Text> = [
    name,
    "GPS2 {name}",
    "balloon's {name}",
    "balloon’s {name}",
    "{name} a.m.s.l.",
    "{name} a.s.l.",
  ]
  names.flat_map(each => [
    "{each} ({unit})",
    "{each} [{unit}]".upper_ascii(),
    "{each} (raw) ({unit}, WGS84)",
    "{each}_{unit}",
    "{each} / {unit}",
    "{each} in {unit}",
    "{unit} {each}",
  ])
}

fn expect_scale(quantity: Quantity, units: Str, scale: F64?) {
  for unit in units.split(',') {
    for heading in headings_for(quantity.name, unit) {
      expect (heading, scale_of(quantity, heading)) == (heading, scale)
    }
  }
}

test "however a length's unit is written, it gets its true size or none" {
  (units, millimeters): (Str, F64?) = each(
    ("mm,millimeters,millimetres", some(1.0)),
    ("cm,centimeters,centimetres", some(10.0)),
    ("m,meter,meters,metre,metres", some(1000.0)),
    ("km,kms,kilometer,kilometers,kilometre,kilometres", some(1e6)),
    ("ft,foot,feet", some(304.8)),
    ("yd,yds,yard,yards", some(914.4)),
    ("mi,mile,miles,statute miles", some(1_609_344.0)),
    ("nautical miles,nmi,nm,kft,inches,deg,degrees,°,hPa", none),
    ("1000 ft,1000ft,x1000 ft,'000 ft,0.1 m,thousands of feet,m or ft", none),
    ("m/s,km/h,m s-1,feet per minute,mph,knots", none),
  )
  expect_scale(each(Quantity.height, Quantity.east, Quantity.north), units, millimeters)
}

test "however a time's unit is written, it gets its true size or none" {
  (units, milliseconds): (Str, F64?) = each(
    ("ms,msec,millis,millisecond,milliseconds", some(1.0)),
    ("s,sec,secs,second,seconds,seconds since 1970,s after 10:00", some(1000.0)),
    ("min,mins,minute,minutes", some(60_000.0)),
    ("h,hr,hrs,hour,hours", some(3_600_000.0)),
    ("us,µs,μs,microseconds,days,hhmmss,h:m:s,10 ms,tenths of seconds", none),
  )
  expect_scale(:time, units, milliseconds)
}

test "a heading with no unit means seconds or meters" {
  expect scale_of(:time, each("time", "Time of day", "Flight 10 time")) == 1000.0
  expect scale_of(:height, each("alt2", "Balloon's height above sea level")) == 1000.0
}
