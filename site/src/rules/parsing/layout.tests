import ./parser { parse }
import ./texts { readings_in, two_readings }

test "one column isn't read as both east and north" {
  expect parse("time,height,distance north-east\n0,0,0\n60,300,600") fails Problem.shared_column
}

test "the unit that a log gives is the one that's used" {
  text = each(
    "Time since balloon's launch (min),height,east,north\n0,0,0,0\n1.5,1524,500,-250",
    "time,height a.m.s.l. (ft),east,north\n0,0,0,0\n90,5000,500,-250",
    "time,height_mm,east,north\n0,0,0,0\n90,1524000,500,-250",
    "time,height,east,north\nmin,ft,(km),\n0,0,0,0\n1.5,5000,0.5,-250",
  )
  expect readings_in(text) == two_readings and parse(text).skipped.is_empty()
}

test "a unit isn't taken for another that's part of its name, or for meters" {
  east = each("east (nautical miles)", "east (1000 ft)", "east (m/s)", "degrees_east")
  expect parse("time,height,{east},north\n0,0,0,0\n90,300,1,1") fails Problem.unknown_unit(:east)
}
