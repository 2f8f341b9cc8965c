import ../helpers { log_text, reading }
import ../stuck_fixes { without_stuck_fixes }
import ../track { Reading }
import ./texts { readings_in, two_readings }

test "one flight reads the same however it's written" {
  text = each(
    "time,height,east,north\n0,0,0,0\n90,1524,500,-250",
    "0,0,0,0\r\n90, 1524, 500, -250,\r\n",
    "\u{feff}# Our flight\n\nNorth,East,Battery,Alt,Time\n0,0,9,0,0\n-250,500,8,1524,90",
    "time (min)\theight_ft\teast [km]\tm north\n0\t0\t0\t0\n1.5\t5000\t0.5\t-250",
    "Flight three\ntime,east,north,height (ft)\n0,0,0,0\n90,500,-250,5000",
    "High altitude club,,,\ntime,height,east,north\n0,0,0,0\n90,1524,500,-250",
    "minutes;height;east km;north km\n0;0;0;0\n1,5;1524;0,5;-0,25",
    "time,height,east,north\n90,1524,500,-250\n0,0,0,0",
  )
  expect readings_in(text) == two_readings
}

test "a line that can't be read is left out, with the reason" {
  (line, reason) = each(
    ("30,no fix,0,0", "“no fix” isn't a distance"),
    ("30,5\",0,0", "“5\"” isn't a distance"),
    ("30,150,1e300,0", "“1e300” isn't a distance"),
    ("30,150,0", "“north” is missing"),
    ("30,1,200,0,0", "there are too many cells"),
    ("0:30,150,0,0", "“0:30” isn't a time such as 90 or 10:01:30"),
    ("0:61:00,150,0,0", "“0:61:00” isn't a time such as 90 or 10:01:30"),
  )
  text = "time,height,east,north\n0,0,0,0\n\n{line}\n90,1524,500,-250"
  expect parse(text).skipped == [SkippedLine { line: 4, reason }]
  expect readings_in(text) == two_readings
}

test "a log that can't be used says why" {
  expect parse(" \n") fails Problem.empty
  expect parse("0,0,0,0\n\"60,300,0,0") fails Problem.not_csv(2)
  expect parse("time,height,lat,lon\n0,0,0,0") fails Problem.missing_column(:east)
  expect parse("t,x,y,z\n0,0,0,0\n60,9,9,300") fails Problem.missing_column(:time)
  expect parse("time,alt,height,east,north") fails Problem.repeated_column(:height)
  expect parse("time,height (hPa),east,north\n0,0,0,0") fails Problem.unknown_unit(:height)
  expect parse("0,0,0,0") fails Problem.no_pairs([], :missing)
  expect parse("0,0,0,0\n60,1,1,0") fails Problem.no_pairs([], :missing)
  expect parse("0,0,0,0\n60,9999,0,0\n120,600,0,0") fails Problem.no_pairs([], :missing)
}

test "what's written reads back, less any stuck fix" (heights: [u16], east: i16, north: i16) {
  var readings: List<Reading> = two_readings
  for at, height in heights { readings.push(reading(100 + at, height, east, north)) }
  expect readings_in(log_text(readings)) == without_stuck_fixes(readings)
}

test "no cell can make it panic" (cell: Text, number: F64) {
  _ = parse("0,0,0,0\n{cell},1,{number},1\n{number},{cell},1,1\n1:1:{number},1,1,1") catch _ {
    return
  }
}
