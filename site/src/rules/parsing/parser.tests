import random
import ../helpers { landing_of, layers_of, line_at, log_of, log_text, reading }
import ../stuck_fixes { without_stuck_fixes }
import ../wind { Wind }

const two_readings = [reading(0, 0, 0, 0), reading(90, 1524, 500, -250)]

fn readings_in(text: Str) -> List<Reading> {
  parse(text).readings.map(each => Reading { ..each, line: 0 })
}

test "one flight reads the same however it's written" {
  text = each(
    "time,height,east,north\n0,0,0,0\n90,1524,500,-250",
    "0,0,0,0\r\n90, 1524, 500, -250,\r\n",
    "\u{feff}# Our flight\n\nNorth,East,Battery,Alt,Time\n0,0,9,0,0\n-250,500,8,1524,90",
    "time (min)\theight_ft\teast [km]\tm north\n0\t0\t0\t0\n1.5\t5000\t0.5\t-250",
    "Flight three\ntime,east,north,height (ft)\n0,0,0,0\n90,500,-250,5000",
    "High altitude club,,,\ntime,height,east,north\n0,0,0,0\n90,1524,500,-250",
    "minutes;height;east km;north km\n0;0;0;0\n1,5;1524;0,5;-0,25",
    "time,height,east,north\n90,1524,500,-250\n0,0,0,0",
  )
  expect readings_in(text) == two_readings
}

test "a line that can't be read is left out, with the reason" {
  (line, reason) = each(
    ("30,no fix,0,0", "“no fix” isn't a distance"),
    ("30,5\",0,0", "“5\"” isn't a distance"),
    ("30,150,1e300,0", "“1e300” isn't a distance"),
    ("30,150,0", "“north” is missing"),
    ("30,1,200,0,0", "there are too many cells"),
    ("0:30,150,0,0", "“0:30” isn't a time such as 90 or 10:01:30"),
    ("0:61:00,150,0,0", "“0:61:00” isn't a time such as 90 or 10:01:30"),
  )
  text = "time,height,east,north\n0,0,0,0\n\n{line}\n90,1524,500,-250"
  expect parse(text).skipped == [SkippedLine { line: 4, reason }]
  expect readings_in(text) == two_readings
}

test "a log that can't be used says why" {
  expect parse(" \n") fails Problem.empty
  expect parse("0,0,0,0\n\"60,300,0,0") fails Problem.not_csv(2)
  expect parse("time,height,lat,lon\n0,0,0,0") fails Problem.missing_column(:east)
  expect parse("t,x,y,z\n0,0,0,0\n60,9,9,300") fails Problem.missing_column(:time)
  expect parse("time,alt,height,east,north") fails Problem.repeated_column(:height)
  expect parse("time,height (hPa),east,north\n0,0,0,0") fails Problem.unknown_unit(:height)
  expect parse("0,0,0,0") fails Problem.no_pairs([], false)
  expect parse("0,0,0,0\n60,1,1,0") fails Problem.no_pairs([], false)
  expect parse("0,0,0,0\n60,9999,0,0\n120,600,0,0") fails Problem.no_pairs([], false)
}

test "what's written reads back, less any stuck fix" (heights: [u16], east: i16, north: i16) {
  var readings: List<Reading> = two_readings
  for at, height in heights { readings.push(reading(100 + at, height, east, north)) }
  expect readings_in(log_text(readings)) == without_stuck_fixes(readings)
}

test "no cell can make it panic" (cell: Text, number: F64) {
  _ = parse("0,0,0,0\n{cell},1,{number},1\n{number},{cell},1,1\n1:1:{number},1,1,1") catch _ {
    return
  }
}

test "clock times and dates may pass midnight, in either order" {
  (start, end) = each(("23:59:00", "0:00:30"), ("2026-12-31T23:59:00Z", "2027-01-01T00:00:30Z"))
  rows = each("{start},0,0,0\n{end},450,90,0", "{end},450,90,0\n{start},0,0,0")
  pairs = parse("time (UTC),height,east,north\n{rows}").pairs
  expect pairs.map(pair => (pair.duration(), pair.east())) == [(90_000, 90_000)]
}

test "a clock that drops to zero around noon doesn't put the afternoon on the day before" {
  log = parse("11:58:00,0,0,0\n11:59:00,300,600,0\n00:00:00,0,0,0\n12:01:00,900,1800,0")
  expect log.pairs.map(pair => (pair.from.line, pair.to.line)) == [(1, 2), (2, 4)]
}

test "a time of over 24 hours is taken as it's written" {
  log = parse("0:00:00,0,0,0\n1:00:00,9000,9000,0\n26:00:00,9100,600000,0")
  expect log.pairs.map(pair => pair.duration() / 3_600_000) == [1, 25]
}

type MinuteOfDay = Int where 0 <= it < 1440
type Minutes = Int where 1 <= it <= 10

test "whatever a clock says while it's wrong, the other lines keep their times" (
  start: MinuteOfDay,
  outage: Minutes,
  wrong_lines: Minutes,
) {
  // Every hour is tried, and every minute around the other side of the clock.
  for offset in List.filled_by(24, hour => hour * 60) + List.filled_by(20, at => 715 + at) {
    minutes = [start, start + 1, start + 1 + outage, start + 2 + outage]
    lines = minutes.map(minute => line_at(minute % 1440, minute * 300))
    wrong = line_at((start + offset) % 1440, -1).repeat(wrong_lines)
    log = parse(lines[..2].join("") + wrong + lines[2..].join(""))
    expect log.readings.filter(each => each.height >= 0).map(each => each.time / 60_000) == minutes
  }
}

test "a garbled hour moves no other line" {
  log = parse("14:00:00,0,0,0\n{each(24..100)}:01:00,300,0,0\n14:02:00,600,0,0\n14:03:00,900,0,0")
  expect log.readings[..3].map(each => each.time / 60_000) == [840, 842, 843]
}

test "a tracker that sleeps for half of each day keeps its days apart" {
  minutes = [0, 1, 2].flat_map(day => List.filled_by(26, at => day * 1440 + 375 + at * 30))
  log = parse(minutes.map(minute => line_at(minute % 1440, minute * 300)).join(""))
  expect log.readings.map(each => each.time / 60_000) == minutes
}

test "hours that count on past a day are kept, after any gap" (gaps: [u16]) {
  var minutes: List<Int> = [0, 1]
  for gap in gaps {
    minutes.push(max(minutes[minutes.size - 1], 1439) + 1 + gap % 2000)
  }

  log = parse(minutes.map(minute => line_at(minute, minute * 300)).join(""))
  expect log.readings.map(each => each.time / 60_000) == minutes
}

test "a line that repeats a clock time doesn't put the next one on the wrong day" {
  log = parse("8:00:00,0,0,0\n16:00:00,9000,0,0\n8:00:00,0,0,0\n23:00:00,18000,0,0")
  expect log.readings.map(each => each.time / 3_600_000) == [8, 16, 23]
}

const usual_headings = "time,height,east,north"

test "a time before the launch keeps its minus sign" {
  log = log_of(
    "{usual_headings} / -0:30:00,0,0,0 / 0:00:00,0,0,0 / 0:10:00,3000,6000,0 / 0:20:00,6000,12000,0"
  )
  expect layers_of(log) == [(0, 6000, Wind { east: 10_000, north: 0 })]
  expect log.fall_rate() is none and landing_of(log) == "22.1 km east, 0 m north"
}

test "a countdown pushes out no reading from after the launch" {
  wait = "-1:30:00,0,0,0 / -0:02:00,0,0,0 / -0:01:00,0,0,0"
  log = log_of("{usual_headings} / {wait} / 0:00:00,0,0,0 / 0:01:00,300,600,0 / 0:02:00,600,1200,0")
  expect log.readings.map(each => each.time / 1000) == [-5400, -120, -60, 0, 60, 120]
  expect log.skipped.is_empty() and landing_of(log) == "2.4 km east, 0 m north"
}

// Later times could be past midnight, and have tests of their own.
type FromLaunch = Int where -100 * 3_600_000 <= it <= 11 * 3_600_000

fn as_seconds(time: Int) -> Text { "{time.abs() / 1000}.{(time.abs() % 1000).zero_pad(3)}" }

fn as_clock(time: Int) -> Text {
  minutes = time.abs() / 60_000
  "{minutes / 60}:{(minutes % 60).zero_pad(2)}:{as_seconds(time % 60_000).pad_start(6, '0')}"
}

test "a time from the launch is read as it's written, in any form and after any other" (
  times: [(FromLaunch, Bool)],
  writes_plus: Bool,
) {
  var text = "", written = List<Int>()
  for (time, is_clock) in times + [(0, true), (60_000, true)] {
    sign = if time < 0 { "-" } else if writes_plus { "+" } else { "" }
    text += "{sign}{if is_clock { as_clock(time) } else { as_seconds(time) }},{time},0,0\n"
    if not written.has(time) { written.push(time) }
  }

  log = parse("time,height (cm),east,north\n{text}")
  expect log.readings.map(each => (Int(each.time), each.height / 10))
    == written.sorted().map(time => (time, time))
  expect log.skipped.is_empty()
}

test "a minus sign anywhere else in a time isn't dropped" {
  time = each("--0:00:30", "-+0:00:30", "+-0:00:30", "0:-00:30", "0:01:-00", "-0:-00:30")
  expect parse("{log_text(two_readings)}\n{time},150,0,0").skipped.map(each => each.line) == [3]
}

test "headings are followed after a #, below or beside numbers, and at the end" {
  (headings, rows) = ("time,east,north,height (ft)", "0,0,0,0\n90,500,-250,5000")
  text = each(
    "# {headings}\n{rows}",
    "#,{headings}\n1,0,0,0,0\n2,90,500,-250,5000",
    "Launch site,51.5,-0.12,35\n{headings}\n{rows}",
    "{headings},,Mass,1.2\n{rows}",
    "Log of time, height, east, north\n{headings}\n{rows}",
    "{rows}\n{headings}",
  )
  expect readings_in(text) == two_readings
}

test "headings after a # are refused like any others, and a plain comment isn't taken for them" {
  rows = log_text(two_readings)
  expect parse("# time,alt,lat,lon\n{rows}") fails Problem.missing_column(:east)
  comment = each("# High altitude club, East Anglia", "# Cold, clear, dry, wind north-east")
  expect readings_in("{comment}\n{rows}") == two_readings
}

test "one column isn't read as both east and north" {
  expect parse("time,height,distance north-east\n0,0,0\n60,300,600") fails Problem.shared_column
}

table Preamble | line: Str {
  blank        | ",,,"
  title        | "High altitude club"
  summary      | "Log of time, height, east, north"
  comment      | "# We logged time, height, east, north"
  site         | "Launch site,51.5,-0.12,35"
  launch       | "Launch time,10:00:00,Launch altitude,35"
}

table Aside | heading: Str | cell: Str {
  counter   | "#"          | "7"
  battery   | "Battery"    | "3.7"
  sensor    | "2"          | "21.5"
  remark    | "Notes"      | "drifting east"
}

test "each column is read as its heading says, whatever is around it" (
  above: [Preamble],
  beside: [Aside],
  seed: Int,
  has_hash: Bool,
) {
  var table: List<(Str, Str, Str)> = [
    ("time", "0", "90"), ("height", "0", "1524"), ("east", "0", "500"), ("north", "0", "-250"),
  ]
  for aside in beside { table.push((aside.heading, aside.cell, aside.cell)) }
  var luck = random.new(seed)
  luck.shuffle(edit table)

  text = above.map(each => "{each.line}\n").join("")
    + (if has_hash { "# " } else { "" })
    + "{table.map(column => column.0).join(",")}\n"
    + "{table.map(column => column.1).join(",")}\n"
    + "{table.map(column => column.2).join(",")}\n"

  // Above headings that start with #, the summary looks just as much like the headings as they do.
  headings = text.lines()[above.size]
  do_agree = headings == "# time,height,east,north"
  if headings.starts_with("#") and above.has(:summary) and not do_agree {
    expect parse(text) fails Problem.rival_headings(_, _)
  } else {
    expect readings_in(text) == two_readings
  }
}

test "the unit that a log gives is the one that's used" {
  text = each(
    "Time since balloon's launch (min),height,east,north\n0,0,0,0\n1.5,1524,500,-250",
    "time,height a.m.s.l. (ft),east,north\n0,0,0,0\n90,5000,500,-250",
    "time,height_mm,east,north\n0,0,0,0\n90,1524000,500,-250",
    "time,height,east,north\nmin,ft,(km),\n0,0,0,0\n1.5,5000,0.5,-250",
  )
  expect readings_in(text) == two_readings and parse(text).skipped.is_empty()
}

test "a unit isn't taken for another that's part of its name, or for meters" {
  east = each("east (nautical miles)", "east (1000 ft)", "east (m/s)", "degrees_east")
  expect parse("time,height,{east},north\n0,0,0,0\n90,300,1,1") fails Problem.unknown_unit(:east)
}

test "in a log with no headings, a remark isn't taken for them" {
  text = each(
    "# Launch time 10:00, max height 1.5 km, drifted east, then north\n0,0,0,0\n90,1524,500,-250",
    "0,0,0,0\nERR,no fix,no time,no alt\n90,1524,500,-250",
    "14:00:00,nan,nan,nan\n0,0,0,0\n90,1524,500,-250",
  )
  expect readings_in(text) == two_readings
}

test "a comment doesn't stand in for headings below it that can't be used" {
  comment = "# We need time, height, east, north"
  expect parse("{comment}\ntime,alt,lat,lon\n0,0,51,0\n90,450,51.1,0") fails Problem.missing_column(
    :east
  )
  expect readings_in("{comment}\nmin,m,m,m\n0,0,0,0\n1.5,1524,500,-250") == two_readings
}

test "a bad line isn't taken for headings, with or without a sign on its time" {
  sign = each("", "-", "+")
  expect readings_in("{sign}0:30:00,nan,nan,nan\n{log_text(two_readings)}") == two_readings
}

const east_then_up = "0,0,0,0 / 2400,24000,0,12000"

test "headings after a # aren't passed over for naming too few columns, or for having no commas" {
  expect log_of("# time,x,y,z / {east_then_up}") fails Problem.missing_column(:height)
  expect log_of("# time east north height / {east_then_up}") fails Problem.shared_column
  expect log_of(
    "# t (s),alt (ft),x (km),y (km) / 0,0,0,0 / 2400,40000,24,0"
  ) fails Problem.missing_column(:time)
}

test "headings after a # are followed, though one has a number" {
  log = log_of("# time, east, north, altitude 1, temp / 0,0,0,0,15 / 2400,24000,0,12000,-50")
  expect layers_of(log) == [(0, 12_000, Wind { east: 10_000, north: 0 })]
  expect landing_of(log) == "41.3 km east, 0 m north"
}

// The readings, or else why there are none.
fn outcome_of(text: Str) -> (List<Reading>, Text) {
  readings = readings_in(text) catch problem { return ([], problem.message()) }
  (readings, "")
}

// For each column, some names that are understood and some that aren't.
const spellings: List<List<Text>> = [
  ["time", "time (min)", "Elapsed_s", "t", "t (s)", "T [min]"],
  ["height", "altitude 1", "alt (ft)", "GPS altitude", "z", "up (ft)", "elevation"],
  ["east", "east 2 (km)", "distance east", "x", "E (m)", "dx", "lon"],
  ["north", "northing_km", "distance north", "y", "y (km)", "dy", "lat"],
]

test "headings are followed or refused alike, with or without a #" (
  picks: (u8, u8, u8, u8),
  above: [Preamble],
  has_spare: Bool,
  seed: Int,
) {
  var table = List<(Text, Int)>()
  for at, pick in [picks.0, picks.1, picks.2, picks.3] {
    table.push((spellings[at][pick % spellings[at].size], [90, 1524, 5, -2][at]))
  }

  if has_spare { table.push(("temp", 21)) }
  var luck = random.new(seed)
  luck.shuffle(edit table)

  // The summary names all four columns, so it would be the headings, and has a test of its own.
  title = above.filter(each => each != :summary).map(each => "{each.line}\n").join("")
  headings = table.map(column => column.0).join(each(",", ", "))
  rows = "{table.map(_ => "0").join(",")}\n{table.map(column => "{column.1}").join(",")}"
  expect outcome_of("{title}{each("#", "# ")}{headings}\n{rows}")
    == outcome_of("{title}{headings}\n{rows}")
}

test "headings that aren't split as the readings are get refused alike, with or without a #" {
  names = each("time east north height", "time x y z", "t alt x y", "east north alt time temp")
  headings = names.replace(" ", each(" ", "\t", "; ", " | "))
  rows = "0,0,0,0,0\n90,500,-250,1524,0\n180,1000,-500,3048,0"
  expect outcome_of("# {headings}\n{rows}") == outcome_of("{headings}\n{rows}")
}

fn is_remark(line: Str) -> Bool { rows_of(line)[0].is_remark() }

test is_remark {
  // Over two thirds of a cell's words have to be heading words, or of those in a bracket.
  "# wind north-east"                      => true
  "# time x y temp"                        => false
  "# pad B"                                => true
  "# Zeit,Ost,Nord,Hoehe"                  => true
  "# Zeit [s],Ost,Nord,Hoehe"              => false

  // Or else it has to have four cells, name two columns and give no figure for them.
  "# GPS time, GPS alt, one way, other"    => false
  "# GPS time, GPS alt, one way"           => true
  "# GPS time, GPS fix, one way, other"    => true
  "# GPS time, max alt 30, one way, other" => true
}

test "a note under headings that start with # doesn't take their place" {
  text = "# {usual_headings}\n# height is above sea level (m)\n{log_text(two_readings)}"
  expect readings_in(text) == two_readings
}

const feet_by_the_clock = "10:00:00,0,0,0 / 10:20:00,20000,12000,0 / 10:40:00,40000,24000,0"
const feet_and_km = "0,0,0,0 / 2400,40000,24,0"

test "a row of units is followed, though they're several words or come after a comment" {
  rows = each("UTC,ft MSL,, / {feet_by_the_clock}", "# pad B / s,ft,km,km / {feet_and_km}")
  log = log_of("{usual_headings} / {rows}")
  expect layers_of(log) == [(0, 12_192, Wind { east: 10_000, north: 0 })]
  expect log.skipped.is_empty() and landing_of(log) == "41.9 km east, 0 m north"
}

test "a row of units that aren't known is refused" {
  expect log_of("{usual_headings} / UTC,,nmi,nmi / {feet_by_the_clock}") fails Problem.unknown_unit(
    :east
  )
  expect log_of("{usual_headings} / min,1000 ft,km,km / {feet_and_km}") fails Problem.unknown_unit(
    :height
  )
}

test "a row of units above the headings is refused" {
  expect log_of("s,ft,km,km / {usual_headings} / {feet_and_km}") fails Problem.stray_units(1)
}

test "a bad first reading isn't taken for units" {
  log = log_of("{usual_headings} / ERR,no fix,, / 0,0,0,0 / 2400,12000,24000,0")
  expect log.skipped.map(each => each.line) == [2] and landing_of(log) == "41.3 km east, 0 m north"
}

const time_units: List<Text> = [
  "",
  "s",
  "min",
  "(h)",
  "UTC",
  "hh:mm:ss",
  "minutes since launch",
  "10 ms",
  "days",
]

const length_units: List<Text> = [
  "", "m", "ft", "ft MSL", "[km]", "nmi", "1000 ft", "m/s", "statute miles", "in feet", "furlongs",
]

// The row of these units, and the headings that have them in brackets.
fn both_ways(units: [Text]) -> (Text, Text) {
  headings = List.filled_by(4, at => {
    name = Quantity.all[at].name
    if units[at].is_empty() { "{name}" } else { "{name} ({units[at]})" }
  })

  (units.join(","), headings.join(","))
}

test "units in their own row count as they would in brackets" (
  when: u8,
  lengths: (u8, u8, u8),
  between: [Bool],
) {
  units = [time_units[when % time_units.size]]
    + [lengths.0, lengths.1, lengths.2].map(pick => length_units[pick % length_units.size])

  // By itself, a word that isn't known could as well be a bad reading.
  if units.all(unit => unit is "" | "furlongs") { return }
  (row, bracketed) = both_ways(units)
  notes = between.map(is_blank => if is_blank { "\n" } else { "# pad B, 5 m from the gate\n" })
  rows = each("0,0,0,0\n900,1500,2,1", "10:00:00,0,0,0\n10:15:00,1500,2,1")
  expect outcome_of("{usual_headings}\n{notes.join("")}{row}\n{rows}")
    == outcome_of("{bracketed}\n{rows}")
}

test "wherever else units come before the readings, they're followed or the log is refused" (
  when: u8,
  lengths: (u8, u8, u8),
) {
  // Out of their usual place, the last three could as well be a title or a remark.
  units = [time_units[when % 4]]
    + [lengths.0, lengths.1, lengths.2].map(pick => length_units[pick % (length_units.size - 3)])
  (row, bracketed) = both_ways(units)
  top = each(
    "{row}\n{usual_headings}",
    "# {row}\n# pad B\n{usual_headings}",
    "# {usual_headings}\n{row}",
    "# {usual_headings}\n# {row}",
    "{usual_headings}\nERR,no fix,,\n{row}",
    "{usual_headings}\nUTC,,,\n{row}",
    "{row}",
  )
  rows = "10:00:00,0,0,0\n10:15:00,1500,2,1"
  (readings, refusal) = outcome_of("{top}\n{rows}")
  expect not refusal.is_empty() or readings == outcome_of("{bracketed}\n{rows}").0
}

test "a row is a bad reading if it has a bare figure in one of the four columns" {
  bad = each("10:00:00,no fix for 5 min,,", "ERR,150 m,0,0", "-0:01:00,5 ft,,", "s ft km km")
  log = parse("{usual_headings}\n{bad}\n{log_text(two_readings)}")
  expect log.skipped.map(each => each.line) == [2] and log.pairs[0].to.height == 1_524_000
}

test "a figure in another column doesn't hide a row of units, and a note doesn't make one" {
  text = each(
    "{usual_headings},gain\nmin,ft,km,km,1\n0,0,0,0,2\n1.5,5000,0.5,-0.25,2",
    "{usual_headings},note\n0,0,0,0,5 m from the gate\n90,1524,500,-250,",
  )
  expect readings_in(text) == two_readings
  expect parse("{usual_headings}\n1000,1000,1000,1000\n1100,1500,0,0").readings.size == 2
}

test "a title that mentions a unit isn't refused, and nor are headings that come twice" {
  headings = "time (s),height (m),east (m),north (m)"
  title = each("Flight to 30 km,,,", "Altitude (ft),35", "Time zone,UTC", "# wind (m/s)", headings)
  expect readings_in("{title}\n{headings}\n{log_text(two_readings)}") == two_readings
}

test "headings under a comment aren't taken for its units" {
  expect log_of(
    "# We logged time, height, east, north / t (s),x (m),y (m),z (m) / {east_then_up}"
  ) fails Problem.missing_column(:time)
}
