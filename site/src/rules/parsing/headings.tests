import random
import ../helpers { landing_of, layers_of, log_of, log_text }
import ../wind { Wind }
import ./parser { parse }
import ./rows { rows_of }
import ./texts { outcome_of, readings_in, two_readings, usual_headings }
import ./vocabulary { Quantity }

const east_then_up = "0,0,0,0 / 2400,24000,0,12000"

// Which row is the headings.

test "headings are followed after a #, below or beside numbers, and at the end" {
  (headings, rows) = ("time,east,north,height (ft)", "0,0,0,0\n90,500,-250,5000")
  text = each(
    "# {headings}\n{rows}",
    "#,{headings}\n1,0,0,0,0\n2,90,500,-250,5000",
    "Launch site,51.5,-0.12,35\n{headings}\n{rows}",
    "{headings},,Mass,1.2\n{rows}",
    "Log of time, height, east, north\n{headings}\n{rows}",
    "{rows}\n{headings}",
  )
  expect readings_in(text) == two_readings
}

table Preamble | line: Str {
  blank        | ",,,"
  title        | "High altitude club"
  summary      | "Log of time, height, east, north"
  comment      | "# We logged time, height, east, north"
  site         | "Launch site,51.5,-0.12,35"
  launch       | "Launch time,10:00:00,Launch altitude,35"
}

table Aside | heading: Str | cell: Str {
  counter   | "#"          | "7"
  battery   | "Battery"    | "3.7"
  sensor    | "2"          | "21.5"
  remark    | "Notes"      | "drifting east"
}

test "each column is read as its heading says, whatever is around it" (
  above: [Preamble],
  beside: [Aside],
  seed: Int,
  has_hash: Bool,
) {
  var table: List<(Str, Str, Str)> = [
    ("time", "0", "90"), ("height", "0", "1524"), ("east", "0", "500"), ("north", "0", "-250"),
  ]
  for aside in beside { table.push((aside.heading, aside.cell, aside.cell)) }
  var luck = random.new(seed)
  luck.shuffle(edit table)

  text = above.map(each => "{each.line}\n").join("")
    + (if has_hash { "# " } else { "" })
    + "{table.map(column => column.0).join(",")}\n"
    + "{table.map(column => column.1).join(",")}\n"
    + "{table.map(column => column.2).join(",")}\n"

  // Above headings that start with #, the summary looks just as much like the headings as they do.
  headings = text.lines()[above.size]
  do_agree = headings == "# time,height,east,north"
  if headings.starts_with("#") and above.has(:summary) and not do_agree {
    expect parse(text) fails Problem.rival_headings(_, _)
  } else {
    expect readings_in(text) == two_readings
  }
}

test "in a log with no headings, a remark isn't taken for them" {
  text = each(
    "# Launch time 10:00, max height 1.5 km, drifted east, then north\n0,0,0,0\n90,1524,500,-250",
    "0,0,0,0\nERR,no fix,no time,no alt\n90,1524,500,-250",
    "14:00:00,nan,nan,nan\n0,0,0,0\n90,1524,500,-250",
  )
  expect readings_in(text) == two_readings
}

test "a bad line isn't taken for headings, with or without a sign on its time" {
  sign = each("", "-", "+")
  expect readings_in("{sign}0:30:00,nan,nan,nan\n{log_text(two_readings)}") == two_readings
}

// Headings after a #, and the remarks that aren't headings.

test "headings after a # are refused like any others, and a plain comment isn't taken for them" {
  rows = log_text(two_readings)
  expect parse("# time,alt,lat,lon\n{rows}") fails Problem.missing_column(:east)
  comment = each("# High altitude club, East Anglia", "# Cold, clear, dry, wind north-east")
  expect readings_in("{comment}\n{rows}") == two_readings
}

test "headings after a # aren't passed over for naming too few columns, or for having no commas" {
  expect log_of("# time,x,y,z / {east_then_up}") fails Problem.missing_column(:height)
  expect log_of("# time east north height / {east_then_up}") fails Problem.shared_column
  expect log_of(
    "# t (s),alt (ft),x (km),y (km) / 0,0,0,0 / 2400,40000,24,0"
  ) fails Problem.missing_column(:time)
}

test "headings after a # are followed, though one has a number" {
  log = log_of("# time, east, north, altitude 1, temp / 0,0,0,0,15 / 2400,24000,0,12000,-50")
  expect layers_of(log) == [(0, 12_000, Wind { east: 10_000, north: 0 })]
  expect landing_of(log) == "41.3 km east, 0 m north"
}

// For each column, some names that are understood and some that aren't.
const spellings: List<List<Text>> = [
  ["time", "time (min)", "Elapsed_s", "t", "t (s)", "T [min]"],
  ["height", "altitude 1", "alt (ft)", "GPS altitude", "z", "up (ft)", "elevation"],
  ["east", "east 2 (km)", "distance east", "x", "E (m)", "dx", "lon"],
  ["north", "northing_km", "distance north", "y", "y (km)", "dy", "lat"],
]

test "headings are followed or refused alike, with or without a #" (
  picks: (u8, u8, u8, u8),
  above: [Preamble],
  has_spare: Bool,
  seed: Int,
) {
  var table = List<(Text, Int)>()
  for at, pick in [picks.0, picks.1, picks.2, picks.3] {
    table.push((spellings[at][pick % spellings[at].size], [90, 1524, 5, -2][at]))
  }

  if has_spare { table.push(("temp", 21)) }
  var luck = random.new(seed)
  luck.shuffle(edit table)

  // The summary names all four columns, so it would be the headings, and has a test of its own.
  title = above.filter(each => each != :summary).map(each => "{each.line}\n").join("")
  headings = table.map(column => column.0).join(each(",", ", "))
  rows = "{table.map(_ => "0").join(",")}\n{table.map(column => "{column.1}").join(",")}"
  expect outcome_of("{title}{each("#", "# ")}{headings}\n{rows}")
    == outcome_of("{title}{headings}\n{rows}")
}

test "headings that aren't split as the readings are get refused alike, with or without a #" {
  names = each("time east north height", "time x y z", "t alt x y", "east north alt time temp")
  headings = names.replace(" ", each(" ", "\t", "; ", " | "))
  rows = "0,0,0,0,0\n90,500,-250,1524,0\n180,1000,-500,3048,0"
  expect outcome_of("# {headings}\n{rows}") == outcome_of("{headings}\n{rows}")
}

fn is_remark_line(line: Str) -> Bool { is_remark(rows_of(line)[0]) }

test is_remark_line {
  // Over two thirds of a cell's words have to be heading words, or of those in a bracket.
  "# wind north-east"                      => true
  "# time x y temp"                        => false
  "# pad B"                                => true
  "# Zeit,Ost,Nord,Hoehe"                  => true
  "# Zeit [s],Ost,Nord,Hoehe"              => false

  // Or else it has to have four cells, name two columns and give no figure for them.
  "# GPS time, GPS alt, one way, other"    => false
  "# GPS time, GPS alt, one way"           => true
  "# GPS time, GPS fix, one way, other"    => true
  "# GPS time, max alt 30, one way, other" => true
}

test "a comment doesn't stand in for headings below it that can't be used" {
  comment = "# We need time, height, east, north"
  expect parse("{comment}\ntime,alt,lat,lon\n0,0,51,0\n90,450,51.1,0") fails Problem.missing_column(
    :east
  )
  expect readings_in("{comment}\nmin,m,m,m\n0,0,0,0\n1.5,1524,500,-250") == two_readings
}

test "a note under headings that start with # doesn't take their place" {
  text = "# {usual_headings}\n# height is above sea level (m)\n{log_text(two_readings)}"
  expect readings_in(text) == two_readings
}

test "headings under a comment aren't taken for its units" {
  expect log_of(
    "# We logged time, height, east, north / t (s),x (m),y (m),z (m) / {east_then_up}"
  ) fails Problem.missing_column(:time)
}

// A row of units.

const feet_by_the_clock = "10:00:00,0,0,0 / 10:20:00,20000,12000,0 / 10:40:00,40000,24000,0"
const feet_and_km = "0,0,0,0 / 2400,40000,24,0"

test "a row of units is followed, though they're several words or come after a comment" {
  rows = each("UTC,ft MSL,, / {feet_by_the_clock}", "# pad B / s,ft,km,km / {feet_and_km}")
  log = log_of("{usual_headings} / {rows}")
  expect layers_of(log) == [(0, 12_192, Wind { east: 10_000, north: 0 })]
  expect log.skipped.is_empty() and landing_of(log) == "41.9 km east, 0 m north"
}

test "a row of units that aren't known is refused" {
  expect log_of("{usual_headings} / UTC,,nmi,nmi / {feet_by_the_clock}") fails Problem.unknown_unit(
    :east
  )
  expect log_of("{usual_headings} / min,1000 ft,km,km / {feet_and_km}") fails Problem.unknown_unit(
    :height
  )
}

test "a row of units above the headings is refused" {
  expect log_of("s,ft,km,km / {usual_headings} / {feet_and_km}") fails Problem.stray_units(1)
}

test "a bad first reading isn't taken for units" {
  log = log_of("{usual_headings} / ERR,no fix,, / 0,0,0,0 / 2400,12000,24000,0")
  expect log.skipped.map(each => each.line) == [2] and landing_of(log) == "41.3 km east, 0 m north"
}

const time_units: List<Text> = [
  "",
  "s",
  "min",
  "(h)",
  "UTC",
  "hh:mm:ss",
  "minutes since launch",
  "10 ms",
  "days",
]

const length_units: List<Text> = [
  "", "m", "ft", "ft MSL", "[km]", "nmi", "1000 ft", "m/s", "statute miles", "in feet", "furlongs",
]

// The row of these units, and the headings that have them in brackets.
fn both_ways(units: [Text]) -> (Text, Text) {
  headings = List.filled_by(4, at => {
    name = Quantity.all[at].name
    if units[at].is_empty() { "{name}" } else { "{name} ({units[at]})" }
  })

  (units.join(","), headings.join(","))
}

test "units in their own row count as they would in brackets" (
  when: u8,
  lengths: (u8, u8, u8),
  between: [Bool],
) {
  units = [time_units[when % time_units.size]]
    + [lengths.0, lengths.1, lengths.2].map(pick => length_units[pick % length_units.size])

  // By itself, a word that isn't known could as well be a bad reading.
  if units.all(unit => unit is "" | "furlongs") { return }
  (row, bracketed) = both_ways(units)
  notes = between.map(is_blank => if is_blank { "\n" } else { "# pad B, 5 m from the gate\n" })
  rows = each("0,0,0,0\n900,1500,2,1", "10:00:00,0,0,0\n10:15:00,1500,2,1")
  expect outcome_of("{usual_headings}\n{notes.join("")}{row}\n{rows}")
    == outcome_of("{bracketed}\n{rows}")
}

test "wherever else units come before the readings, they're followed or the log is refused" (
  when: u8,
  lengths: (u8, u8, u8),
) {
  // Out of their usual place, the last three could as well be a title or a remark.
  units = [time_units[when % 4]]
    + [lengths.0, lengths.1, lengths.2].map(pick => length_units[pick % (length_units.size - 3)])
  (row, bracketed) = both_ways(units)
  top = each(
    "{row}\n{usual_headings}",
    "# {row}\n# pad B\n{usual_headings}",
    "# {usual_headings}\n{row}",
    "# {usual_headings}\n# {row}",
    "{usual_headings}\nERR,no fix,,\n{row}",
    "{usual_headings}\nUTC,,,\n{row}",
    "{row}",
  )
  rows = "10:00:00,0,0,0\n10:15:00,1500,2,1"
  (readings, refusal) = outcome_of("{top}\n{rows}")
  expect not refusal.is_empty() or readings == outcome_of("{bracketed}\n{rows}").0
}

test "a row is a bad reading if it has a bare figure in one of the four columns" {
  bad = each("10:00:00,no fix for 5 min,,", "ERR,150 m,0,0", "-0:01:00,5 ft,,", "s ft km km")
  log = parse("{usual_headings}\n{bad}\n{log_text(two_readings)}")
  expect log.skipped.map(each => each.line) == [2] and log.pairs[0].to.height == 1_524_000
}

test "a figure in another column doesn't hide a row of units, and a note doesn't make one" {
  text = each(
    "{usual_headings},gain\nmin,ft,km,km,1\n0,0,0,0,2\n1.5,5000,0.5,-0.25,2",
    "{usual_headings},note\n0,0,0,0,5 m from the gate\n90,1524,500,-250,",
  )
  expect readings_in(text) == two_readings
  expect parse("{usual_headings}\n1000,1000,1000,1000\n1100,1500,0,0").readings.size == 2
}

test "a title that mentions a unit isn't refused, and nor are headings that come twice" {
  headings = "time (s),height (m),east (m),north (m)"
  title = each("Flight to 30 km,,,", "Altitude (ft),35", "Time zone,UTC", "# wind (m/s)", headings)
  expect readings_in("{title}\n{headings}\n{log_text(two_readings)}") == two_readings
}
