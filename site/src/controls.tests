import test_tabs { BrowserTab, css, wait }
import ./pages {
  change_log, enter_burst, no_marks, one_layer, open_log, open_page, open_paused, outcome,
  real_climb_rate, real_fall_rate, real_landing, search_radius, text_of, typical_burst,
  typical_flight, typical_landing,
}

with test_tabs

// The climb goes on to 24,000 m, in a wind of 10 m/s toward the south.
const two_layers = "{one_layer} / 4800,24000,24000,-24000"

// A drive leads up to a launch at 1,200 m. The wind is 10 m/s toward the north.
const uphill_launch = "0,1000,-20000,0 / 1000,1200,0,0 / 3160,12000,0,21600"

// The typical flight through `two_layers` at 5 m/s each way, for three burst heights.
const flight_to_6000 = "12.0 km east | 20 min | 22.1 km east, 0 m north | 37 min"
const flight_to_12000 = "24.0 km east | 40 min | 41.3 km east, 0 m north | 1 h 09 min"
const flight_to_18000 = "26.8 km southeast | 1 h 00 min | 41.3 km east, 17.1 km south | 1 h 37 min"

// The flock is paused before its end, where a fresh one would be shown.
fn open_marked_flock() -> BrowserTab {
  tab = open_log(one_layer)
  enter_burst(tab, "6000")
  tab.type("Progress of the flight", "500")
  tab.type("Fall rate", "100")
  tab.type("Progress of the flight", "400")
  tab
}

fn flock_and_marks(tab: BrowserTab) -> Text { text_of(tab, ".outcome dd, #marks, #arrived") }
fn burst_problem(tab: BrowserTab) -> Text { text_of(tab, "#burst-note .danger") }

test "a stuck fix on the way up is left out, and makes no wind of its own" {
  tab = open_log("0,0,0,0 / 60,300,600,0 / 120,300,600,0 / 180,900,1800,0 / 240,1200,2400,0")
  expect typical_burst(tab) == "2.4 km east"
  expect text_of(tab, "tbody tr > *") == "1 | 0 | 1,200 | 10.0 | east (90°) | 3"
  expect real_climb_rate(tab) == "The real balloon, in red, climbed at 5.0 m/s."
  expect text_of(tab, "#usable")
    == "3 of 3 pairs of readings are usable. 1 repeated position was left out. See the numbers"
  tab.click("Pairs of readings")
  expect text_of(tab, "tbody tr > :nth-child(2)") == "1 and 2 | 2 and 4 | 4 and 5"
}

test "several stuck fixes on the way down are all left out" {
  tab = open_log(
    "0,1500,0,0 / 60,1200,0,600 / 120,1200,0,600 / 180,1200,0,600 / 240,300,0,2400 / 300,0,0,3000"
  )
  expect typical_burst(tab) == "3.0 km north"
  expect text_of(tab, "tbody tr > *") == "1 | 0 | 1,500 | 10.0 | north (0°) | 3"
  expect real_climb_rate(tab) == ""
  expect text_of(tab, "#usable")
    == "3 of 3 pairs of readings are usable. 2 repeated positions were left out. See the numbers"
}

test "a wait at the start isn't a stuck fix" {
  tab = open_log("0,0,0,0 / 600,0,0,0 / 660,300,600,0 / 720,600,1200,0")
  expect typical_burst(tab) == "1.2 km east"
  expect real_climb_rate(tab) == "The real balloon, in red, climbed at 5.0 m/s."
  expect text_of(tab, "#usable") == "2 of 3 pairs of readings are usable. See the numbers"
}

test "the real climb rate is that of the climb itself" {
  set_time_limit(120s)
  (rows, rate) = each(
    // It's carried to the launch first.
    ("0,100,-300,0 / 600,102,0,0 / 660,402,600,0 / 720,702,1200,0 / 780,1002,1800,0", "5.0"),
    // It's driven home uphill.
    ("0,0,0,0 / 100,500,1000,0 / 200,1000,2000,0 / 300,0,3000,0 / 900,60,-3000,0", "5.0"),
    // The heights jitter.
    ("0,0,0,0 / 10,110,100,0 / 20,100,200,0 / 30,210,300,0 / 40,200,400,0 / 60,300,600,0", "5.0"),
    // The two middle readings are exactly on the edges of the tenths.
    ("0,0,0,0 / 100,100,1000,0 / 300,900,3000,0 / 1300,1000,13000,0", "4.0"),
  )
  expect real_climb_rate(open_log(rows)) == "The real balloon, in red, climbed at {rate} m/s."
}

test "readings that share a time don't halve the wind" {
  tab = open_log("0,0,0,0 / 0,150,300,0 / 60,300,600,0 / 60,450,900,0 / 120,600,1200,0")
  expect text_of(tab, "tbody tr > *") == "1 | 0 | 600 | 10.0 | east (90°) | 2"
  expect typical_burst(tab) == "1.2 km east"
  expect real_climb_rate(tab) == "The real balloon, in red, climbed at 5.0 m/s."
  expect text_of(tab, "#usable")
    == "2 of 2 pairs of readings are usable. 2 readings were left out for sharing a time. See the numbers"
  tab.click("Pairs of readings")
  expect text_of(tab, "tbody tr > :nth-child(2)") == "1 and 3 | 3 and 5"
}

test "shared times and stuck fixes are counted apart" {
  tab = open_log("0,0,0,0 / 60,300,0,0 / 120,300,0,0 / 120,300,0,0 / 180,300,0,0 / 240,1200,0,0")
  expect text_of(tab, "#usable")
    == "2 of 2 pairs of readings are usable. 1 reading was left out for sharing a time. "
      + "2 repeated positions were left out. See the numbers"
}

test "one bad height invents no wind, whether it's too high or too low" {
  set_time_limit(120s)
  (rows, heights) = each(
    ("0,0,0,0 / 60,300,600,0 / 120,9999,1200,0 / 180,900,1800,0 / 240,1200,2400,0", "0 | 1,200"),
    (
      "0,2000,0,0 / 60,2300,600,0 / 120,0,1200,0 / 180,2900,1800,0 / 240,3200,2400,0",
      "2,000 | 3,200",
    ),
  )
  tab = open_log(rows)
  expect text_of(tab, "tbody tr > *") == "1 | {heights} | 10.0 | east (90°) | 2"
  expect typical_burst(tab) == "2.4 km east"
  expect real_climb_rate(tab) == "The real balloon, in red, climbed at 5.0 m/s."
  expect text_of(tab, "#usable") == "2 of 4 pairs of readings are usable. See the numbers"
  tab.click("Pairs of readings")
  expect text_of(tab, "tbody tr > :last-child") == "Used | Bad height | Bad height | Used"
}

test "a top that's reached at exactly 30 m/s isn't a bad height" {
  tab = open_log("0,0,0,0 / 100,3000,1000,0 / 150,0,1500,0")
  expect typical_burst(tab) == "6.0 km east"
  expect real_climb_rate(tab) == "The real balloon, in red, climbed at 30.0 m/s."
  expect text_of(tab, "#usable") == "2 of 2 pairs of readings are usable. See the numbers"
}

test "after a drive to the launch, the flock leaves from the launch" {
  tab = open_log("0,100,-20000,0 / 1200,110,0,0 / 1260,410,600,0 / 1320,710,1200,0")
  expect text_of(tab, "tbody tr > *")
    == "2 | 110 | 710 | 10.0 | east (90°) | 2 | 1 | 100 | 110 | 16.7 | east (90°) | 1"
  expect typical_burst(tab) == "1.2 km east"
}

test "after a fall, picking the tracker up doesn't start the flock where it landed" {
  tab = open_log("0,1500,0,0 / 100,1000,1000,0 / 300,0,3000,0 / 400,2,3100,0")
  expect real_climb_rate(tab) == ""
  expect typical_burst(tab) == "3.0 km east"
}

test "the flock doesn't leave from high over the launch site" {
  tab = open_log("0,500,1000,0 / 100,1000,2000,0 / 300,2000,0,0 / 500,3000,-2000,0")
  expect typical_burst(tab) == "2.0 km west"
}

test "a jump in the climb gives no real climb rate" {
  tab = open_log("0,0,0,0 / 10,50,0,0 / 11,950,0,0 / 21,1000,0,0")
  expect text_of(tab, "tbody tr > *") == "1 | 0 | 1,000 | 0.0 | nowhere (calm) | 2"
  expect typical_burst(tab) == "overhead"
  expect real_climb_rate(tab) == ""
}

test "the fall rate starts at 5.0, and runs from 2.0 to 15.0" {
  tab = open_page()
  expect tab.attribute("Fall rate", "aria-valuetext") == "5.0 m/s"
  expect tab.attribute("Fall rate", "min") == "20" and tab.attribute("Fall rate", "max") == "150"
}

test "a faster fall moves the landing, and not the burst" {
  tab = open_log(one_layer)
  expect typical_flight(tab) == flight_to_12000
  expect real_fall_rate(tab) == ""
  tab.type("Fall rate", "100")
  expect typical_flight(tab) == "24.0 km east | 40 min | 32.7 km east, 0 m north | 54 min"
}

test "the upper layer is fallen through in half the time, and merging doesn't change the whole" {
  tab = open_log(two_layers)
  expect typical_flight(tab)
    == "33.9 km southeast | 1 h 20 min | 41.3 km east, 32.7 km south | 2 h 03 min"
  tab.type("Tolerance", "200")
  expect typical_flight(tab)
    == "33.9 km southeast | 1 h 20 min | 37.0 km east, 37.0 km south | 2 h 03 min"
}

test "after a drive uphill to the launch, the flock lands at the launch's height" {
  tab = open_log(uphill_launch)
  expect typical_flight(tab) == "21.6 km north | 36 min | 0 m east, 36.6 km north | 1 h 01 min"
}

test "at the real fall rate, a typical balloon lands where the real one did" {
  tab = open_log("{one_layer} / 4564,0,45640,0")
  expect real_fall_rate(tab) == "The real balloon's fall rate was 4.0 m/s."
  expect real_landing(tab) == ""
  tab.type("Fall rate", "40")
  expect typical_landing(tab) == "45.6 km east, 0 m north"
}

test "being carried off a hill is no part of the fall" {
  tab = open_log("{one_layer} / 3899,1200,38990,0 / 4499,1150,39600,0")
  expect real_fall_rate(tab) == "The real balloon's fall rate was 5.0 m/s."
  expect real_landing(tab) == ""
}

test "after a lost signal, the real balloon should land in one place whatever the rates are" {
  tab = open_log("{two_layers} / 5341,12000,24000,-29410 / 5401,12000,24000,-29410")
  expect real_fall_rate(tab) == "The real balloon's fall rate was 8.0 m/s."
  expect real_landing(tab) == "34.8 km east, 29.4 km south"
  tab.type("Climb rate", "20")
  tab.type("Fall rate", "150")
  expect real_landing(tab) == "34.8 km east, 29.4 km south"
}

test "the real fall is timed from the edge of the highest tenth" {
  tab = open_log("{one_layer} / 3000,10800,30000,0 / 3600,6000,36000,0")
  expect real_fall_rate(tab) == "The real balloon's fall rate was 4.9 m/s."
  expect real_landing(tab) == "46.3 km east, 0 m north"
}

test "a log that ends on the edge of the highest tenth has no real fall" {
  tab = open_log("{one_layer} / 3000,10800,30000,0")
  expect real_fall_rate(tab) == "" and real_landing(tab) == ""
}

// The figures were read from the page before it had the field.
test "the burst height starts empty, and the flock then bursts at the highest reading" {
  tab = open_page()
  expect tab.value("Burst height") == "" and burst_problem(tab) == ""
  expect text_of(tab, ".outcome dd")
    == "55.2 km east | 2 h 23 min | 77.6 km east, 11.5 km north | 3 h 11 min | 12.6 km"
}

test "a burst height moves the burst and the landing, until the field is emptied" {
  tab = open_log(one_layer)
  enter_burst(tab, "6000")
  expect typical_flight(tab) == flight_to_6000

  // Rates vary by 8.3%, which over drifts of 12.0 and 10.1 km comes to 1.3 km. Nine in ten are
  // within 1.65 times that, give or take luck.
  expect search_radius(tab, "km").is_near(2.15, 0.2)
  enter_burst(tab, "")
  expect typical_flight(tab) == flight_to_12000
}

test "a burst halfway up a layer doesn't cut that layer in the table" {
  tab = open_log(two_layers)
  enter_burst(tab, "18,000")
  expect typical_flight(tab) == flight_to_18000
  expect text_of(tab, "tbody tr > *")
    == "2 | 12,000 | 24,000 | 10.0 | south (180°) | 1 | 1 | 0 | 12,000 | 10.0 | east (90°) | 1"
}

test "the burst height outlasts a change of tolerance" {
  tab = open_log(two_layers)
  enter_burst(tab, "12000")
  expect typical_flight(tab) == flight_to_12000
  tab.type("Tolerance", "200")
  expect tab.value("Burst height") == "12000" and text_of(tab, "#layer-count") == "1 layer"
  expect typical_landing(tab) == "20.7 km east, 20.7 km south"
}

test "the burst height is measured as the log's heights are, and not from the launch" {
  tab = open_log(uphill_launch)
  enter_burst(tab, "6000")
  expect typical_flight(tab) == "9.6 km north | 16 min | 0 m east, 17.4 km north | 29 min"
}

test "the burst height doesn't change the real balloon's rates or its landing" {
  tab = open_log("{two_layers} / 5341,12000,24000,-29410")
  enter_burst(tab, "6000")
  expect typical_flight(tab) == flight_to_6000
  expect real_climb_rate(tab) == "The real balloon, in red, climbed at 5.0 m/s."
  expect real_fall_rate(tab) == "The real balloon's fall rate was 8.0 m/s."
  expect real_landing(tab) == "34.8 km east, 29.4 km south"
}

test "only a change of burst height wipes the marks and releases a fresh flock" {
  set_time_limit(120s)
  tab = open_marked_flock()
  expect typical_flight(tab) == "12.0 km east | 20 min | 17.1 km east, 0 m north | 28 min"
  expect text_of(tab, "#marks") == "Earlier flocks: 5.0 up, 5.0 down. Wipe"
  before = flock_and_marks(tab)
  enter_burst(tab, "6,000")
  expect flock_and_marks(tab) == before and burst_problem(tab) == ""
  enter_burst(tab, "high")
  expect flock_and_marks(tab) == before and tab.value("Burst height") == "high"
  expect burst_problem(tab)
    == "Write whole meters, as in 18000 or 18,000. The flock bursts at 6,000 m."

  tab.click("Play")
  enter_burst(tab, each("9000", ""))
  expect burst_problem(tab) == "" and text_of(tab, "#marks") == no_marks
  expect text_of(tab, "#arrived") == "0 of 1,000 landed"
}

test "a height outside the log is refused, and the flock and the marks stay" {
  set_time_limit(120s)
  tab = open_marked_flock()
  before = flock_and_marks(tab)
  for (entry, why) in [
    ("12001", "No wind is known above 12,000 m."),
    ("0", "It must be above the launch, at 0 m."),
  ] {
    enter_burst(tab, entry)
    expect burst_problem(tab) == "{why} The flock bursts at 6,000 m."
    expect tab.attribute("Burst height", "aria-invalid") == "true"
    expect flock_and_marks(tab) == before
  }

  enter_burst(tab, "6000")
  expect burst_problem(tab) == "" and flock_and_marks(tab) == before
}

test "the sentence doesn't give a refused height as the highest that's known" {
  tab = open_log("0,0,0,0 / 2400,11999.6,24000,0")
  enter_burst(tab, "12000")
  expect burst_problem(tab)
    == "No wind is known above 11,999 m. The flock bursts at the highest reading."
}

test "the burst height outlasts another log, but not a reload" {
  set_time_limit(120s)
  tab = open_log(one_layer)
  enter_burst(tab, "6000")
  change_log(tab, two_layers)
  expect tab.value("Burst height") == "6000" and typical_flight(tab) == flight_to_6000
  tab.reload()
  expect tab.value("Burst height") == ""
  tab.type("Climb rate", "50")
  expect typical_burst(tab) == "33.9 km southeast"
}

test "in a log that the burst height doesn't fit, the flock bursts at the highest reading" {
  set_time_limit(120s)
  (entry, rows, why, burst) = each(
    ("18000", one_layer, "No wind is known above 12,000 m.", "24.0 km east"),
    ("1100", uphill_launch, "It must be above the launch, at 1,200 m.", "21.6 km north"),
  )
  tab = open_log(two_layers)
  enter_burst(tab, entry)
  flight = typical_flight(tab)
  change_log(tab, rows)
  expect tab.value("Burst height") == entry and typical_burst(tab) == burst
  expect burst_problem(tab) == "{why} The flock bursts at the highest reading."
  change_log(tab, two_layers)
  expect typical_flight(tab) == flight and burst_problem(tab) == ""
}

test "a refused height takes effect once a log is opened that it fits" {
  set_time_limit(120s)
  tab = open_log(one_layer)
  enter_burst(tab, "6000")
  enter_burst(tab, "18000")
  expect typical_flight(tab) == flight_to_6000
  change_log(tab, two_layers)
  expect typical_flight(tab) == flight_to_18000 and burst_problem(tab) == ""
}

test "Tab reaches the burst height after the fall rate, and an entry waits until it's left" {
  tab = open_log(one_layer)
  tab.focus("Fall rate")
  tab.press("tab")
  expect tab.is_focused("Burst height")
  tab.type("Burst height", "6000")
  wait(1s)
  expect tab.value("Burst height") == "6000" and typical_flight(tab) == flight_to_12000
  tab.press("tab")
  expect typical_flight(tab) == flight_to_6000
}

test "the burst height fits a phone, and its sentence doesn't move the button below" {
  set_time_limit(120s)
  tab = open_log(uphill_launch)
  tab.resize(each(320, 1280), 844)
  gap = tab.bounding_box("Release 1,000 more").y - tab.bounding_box("Burst height").y
  for entry in ["high", "1000", "30000"] {
    enter_burst(tab, entry)
    expect burst_problem(tab) != "" and not tab.overflows_horizontally(css("html"))
    expect tab.bounding_box("Release 1,000 more").y - tab.bounding_box("Burst height").y == gap
  }
}

test "each sample has its own flight and search radius" {
  set_time_limit(120s)
  tab = open_paused()
  tab.type("Flight log", "jet_stream")
  expect outcome(tab)
    == ["130.5 km east", "1 h 55 min", "181.8 km east, 30.4 km south", "2 h 38 min", "20.7 km"]
  tab.type("Flight log", "sea_breeze")
  expect outcome(tab) == ["3.9 km east", "14 min", "6.0 km east, 2.0 km north", "24 min", "720 m"]
}

// The radii depend on each flock's luck, so they were read from the page.
test "a fresh flock or a lack of gusts changes the search radius, and not the typical landing" {
  set_time_limit(120s)
  tab = open_page()
  landing = "77.6 km east, 11.5 km north"
  expect (typical_landing(tab), search_radius(tab, "km")) == (landing, 12.6)
  tab.click("Release 1,000 more")
  expect (typical_landing(tab), search_radius(tab, "km")) == (landing, 12.4)
  tab.click("Gusts")
  expect (typical_landing(tab), search_radius(tab, "km")) == (landing, 8.5)
}
