import test_tabs { css, wait }
import ./pages {
  glimpse, no_marks, open_page, open_paused, outcome, real_climb_rate, real_fall_rate, real_landing,
  text_of, typical_burst, typical_landing,
}
import ./rules/helpers { as_lines }

with test_tabs

test "the page opens on a flight, with ground below and clear sky beside it" {
  tab = open_page()
  box = tab.bounding_box(css(".scene"))
  expect tab.value("Flight log") == "corkscrew"
  expect tab.color_at(css("#ground"), box.width / 2.0, box.height * 0.8).a == 255
  expect tab.color_at(css("#ground"), 5.0, 5.0).a == 0
}

// The search radius depends on the flock's luck, so it was read from the page.
test "README.md's example shows the figures that it gives" {
  set_time_limit(120s)
  rows = "time (s),height (m),east (m),north (m) / 0,0,0,0 / 1200,6000,7200,0 / "
    + "2400,12000,7200,-14400 / 3000,6000,7200,-21600"
  tab = open_page()
  tab.click("Use your own")
  tab.type("Readings", as_lines(rows))
  expect text_of(tab, "#verdict p") == "4 readings, in flight for 50 min, up to 12,000 m."

  tab.click("Use this log")
  expect text_of(tab, "tbody tr > *")
    == "2 | 6,000 | 12,000 | 12.0 | south (180°) | 2 | 1 | 0 | 6,000 | 6.0 | east (90°) | 1"
  expect text_of(tab, "#real-landing")
    == "The signal seems to have been lost on the way down. "
      + "The real balloon should land 12.3 km east, 21.6 km south"
  expect tab.texts(css(".outcome dt")) == [
    "A typical balloon bursts",
    "after climbing for",
    "It lands",
    "after flying for",
    "Nine in ten land within",
  ]
  expect outcome(tab)
    == ["23.0 km southeast", "57 min", "16.4 km east, 29.2 km south", "1 h 26 min", "3.4 km"]
}

// The sea breeze's sky is 3,006 m deep.
test "the sliders change the flock and the layers" {
  tab = open_page()
  tab.type("Flight log", "sea_breeze")
  tab.type("Climb rate", "10")
  tab.type("Tolerance", "20")
  expect tab.texts(css(".slider b")) == ["1.0 m/s", "5.0 m/s", "2.0 m/s"]
  expect outcome(tab)[1] == "50 min"
  expect tab.texts(css("#layer-count")) == ["5 layers"]
  tab.type("Tolerance", "200")
  expect tab.texts(css("#layer-count")) == ["1 layer"]
}

test "a flock flies until all have landed, and a new climb rate releases a fresh one" {
  set_time_limit(120s)
  tab = open_page()
  expect text_of(tab, "#arrived") == "0 of 1,000 landed"
  wait(15s)
  expect text_of(tab, "#arrived") == "1,000 of 1,000 landed"
  tab.type("Climb rate", "70")
  expect text_of(tab, "#arrived") == "0 of 1,000 landed"
}

test "Pause holds the ribbons and the flock, and Play lets them go on" {
  tab = open_paused()
  wait(500ms)
  (ribbons, progress) = (glimpse(tab, "#winds"), tab.value("Progress of the flight"))
  wait(1s)
  expect glimpse(tab, "#winds") == ribbons and tab.value("Progress of the flight") == progress
  tab.click("Play")
  wait(1s)
  expect glimpse(tab, "#winds") != ribbons and tab.value("Progress of the flight") != progress
}

test "scrubbing pauses, a new rate then shows its result at once, and Release plays again" {
  tab = open_page()
  tab.type("Progress of the flight", "50")
  wait(1s)
  expect tab.value("Progress of the flight") == "50"
  tab.type("Climb rate", "70")
  expect text_of(tab, "#arrived") == "1,000 of 1,000 landed"
  tab.click("Release 1,000 more")
  expect text_of(tab, "#arrived") == "0 of 1,000 landed" and tab.is_visible("Pause")
}

test "someone who prefers less motion starts with the finished picture" {
  tab = open_page()
  tab.set_reduced_motion(true)
  tab.reload()
  expect text_of(tab, "#arrived") == "1,000 of 1,000 landed" and tab.is_visible("Play")
}

test "a drag turns the sky, even in the middle of a swing, and stops when it's let go" {
  tab = open_page()
  expect text_of(tab, "[aria-pressed=true]") == "Tilted"
  tab.click("Map")
  tab.point_at(css(".scene"), 300.0, 300.0)
  tab.pointer_down()
  tab.point_at(css(".scene"), 400.0, 350.0)
  tab.pointer_up()
  wait(2s)
  expect text_of(tab, "[aria-pressed=true]") == ""
  ground = glimpse(tab, "#ground")
  tab.point_at(css(".scene"), 200.0, 600.0)
  wait(500ms)
  expect glimpse(tab, "#ground") == ground
}

test "the arrow keys turn the sky and turn it back" {
  tab = open_page()
  tab.press_in(css(".scene"), "right")
  expect text_of(tab, "[aria-pressed=true]") == ""
  tab.press_in(css(".scene"), "left")
  expect text_of(tab, "[aria-pressed=true]") == "Tilted"
}

test "only a flock that has landed leaves a mark, which lasts as long as its sky" {
  tab = open_page()
  tab.type("Climb rate", "20")
  expect text_of(tab, "#marks") == no_marks
  tab.type("Progress of the flight", "500")
  tab.type("Climb rate", "50")
  tab.type("Climb rate", "80")
  expect text_of(tab, "#marks") == "Earlier flocks: 2.0 up, 5.0 down; 5.0 up, 5.0 down. Wipe"
  match each(0, 1, 2) {
    0 => tab.click("Wipe")
    1 => tab.type("Tolerance", "10")
    else => tab.type("Flight log", "jet_stream")
  }

  expect text_of(tab, "#marks") == no_marks
}

test "a new fall rate releases a fresh flock too, and one that's still falling leaves no mark" {
  tab = open_page()

  // By now the first have burst, but none is down.
  tab.type("Progress of the flight", "230")
  expect text_of(tab, "#arrived") == "0 of 1,000 landed"
  tab.type("Fall rate", "70")
  expect text_of(tab, "#marks") == no_marks
  tab.type("Progress of the flight", "300")
  tab.click("Play")
  tab.type("Fall rate", "100")
  expect text_of(tab, "#arrived") == "0 of 1,000 landed"
  expect text_of(tab, "#marks") == "Earlier flocks: 3.5 up, 7.0 down. Wipe"
}

test "Play starts a finished flight over" {
  tab = open_page()
  tab.type("Progress of the flight", "500")
  tab.click("Play")
  expect text_of(tab, "#arrived") == "0 of 1,000 landed"
}

test "the list of marks doesn't move the slider below it" {
  tab = open_page()
  before = tab.bounding_box("Tolerance")
  tab.type("Progress of the flight", "500")
  tab.type("Fall rate", "150")
  for rate in ["100", "20", "50", "80", "10"] { tab.type("Climb rate", rate) }
  expect tab.is_visible("Wipe") and tab.bounding_box("Tolerance") == before
}

test "on a phone the page fits, with the sky and the climb rate on the first screen" {
  tab = open_page()
  tab.resize(390, 844)
  expect not tab.overflows_horizontally(css("html"))
  expect tab.bounding_box(css(".scene")).height > 400.0
  expect tab.bounding_box("Climb rate").y < 800.0
}

test "a log with a jittery reading every second for three hours can be explored" {
  set_time_limit(120s)
  lines = List.filled_by(10_801, second => "{second},{second * 3},{second * 10 + second % 2},0")
  tab = open_page()
  tab.add_file("long.csv", "text/csv", lines.join("\n").bytes)
  tab.drop_files(css("h1"), ["long.csv"])
  tab.click("Use this log")
  tab.type("Climb rate", "60")
  expect text_of(tab, "#layer-count") == "1 layer"
  tab.type("Tolerance", "0")
  expect text_of(tab, "#layer-count") == "10,800 layers"
  expect typical_burst(tab) == "54.0 km east"
}

test "nothing that's clicked or typed at random makes it panic" {
  set_time_limit(180s)
  open_page().run_random_steps(40)
}

test "another log starts the flight over, but another tolerance doesn't" {
  tab = open_page()
  tab.type("Progress of the flight", "300")
  tab.type("Tolerance", "10")
  expect tab.value("Progress of the flight") == "300"
  tab.click("Play")
  tab.type("Flight log", "sea_breeze")
  expect text_of(tab, "#arrived") == "0 of 1,000 landed"
}

test "Tab goes all the way round each screen, with Escape first in a field that indents" {
  set_time_limit(120s)
  (opener, start) =
    each(("Layers", "Play"), ("Pairs of readings", "Play"), ("Use your own", "Cancel"))
  tab = open_paused()
  tab.click(opener)
  tab.focus(start)
  for _ in 0..60 {
    if tab.count(css("textarea:focus")) > 0 { tab.press("escape") }
    tab.press("tab")
    expect tab.is_visible(start)
    if tab.is_focused(start) { break }
  }

  expect tab.is_focused(start)
}

test "one log meets many rules, from the dialog to the landing" {
  set_time_limit(120s)
  rows = "# time;height;east;north / ;ft;km;km / "
    + "-0:04:00;1000;0;0 / -0:03:00;1090;0;0 / -0:02:00;1000;0;0 / 0:00:00;1000;0;0 / "
    + "0:20:00;21000;7,2;0 / 0:21:00;21000;7,2;0 / "
    + "0:40:00;41000;7,2;-14,4 / 0:40:00;41500;7,2;-15 / 0:50:00;21000;7,2;-21,6"
  tab = open_paused()
  tab.click("Use your own")
  tab.type("Readings", as_lines(rows))
  expect text_of(tab, "#verdict p") == "7 readings, in flight for 50 min, up to 12,497 m."

  tab.click("Use this log")
  expect text_of(tab, "#usable")
    == "3 of 6 pairs of readings are usable. 1 reading was left out for sharing a time. "
      + "1 repeated position was left out. See the numbers"
  expect text_of(tab, "tbody tr > *")
    == "2 | 6,401 | 12,497 | 12.0 | south (180°) | 2 | 1 | 305 | 6,401 | 6.0 | east (90°) | 1"
  expect real_climb_rate(tab) == "The real balloon, in red, climbed at 5.1 m/s."
  expect real_fall_rate(tab) == "The real balloon's fall rate was 5.9 m/s."
  expect real_landing(tab) == "12.3 km east, 21.6 km south"
  expect typical_landing(tab) == "16.5 km east, 29.4 km south"

  tab.click("Pairs of readings")
  expect text_of(tab, "tbody tr > :last-child")
    == "Barely moving | Barely moving | Barely moving | Used | Used | Used"
}
