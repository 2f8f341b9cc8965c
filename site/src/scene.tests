import test_tabs { BrowserTab, TestColor, css, wait }
import ./pages { open_page, small_log, text_of, use_log }

with test_tabs

// Shows the end of a flight at twice the log's climb rate, which drifts half as far.
fn open_finished_flight() -> BrowserTab {
  tab = open_page()
  use_log(tab, small_log)
  tab.type("Climb rate", "100")
  tab.click("Gusts")
  tab.type("Progress of the flight", "500")
  tab
}

// The map is centered on the middle of the log's track, 300 m east and 400 m north, whose ends are
// 500 m away and 0.66 of the way to the rim.
fn color_on_map(tab: BrowserTab, canvas: Str, east: F64, north: F64) -> TestColor {
  box = tab.bounding_box(css(".scene"))
  scale = min(box.width / 2.3, (box.height - 106.0) / 2.0) * 0.66 / 500.0
  (x, y) =
    (box.width / 2.0 + (east - 300.0) * scale, box.height / 2.0 + 23.0 - (north - 400.0) * scale)
  tab.color_at(css(canvas), x, y)
}

test "the figures say where the flock ends" {
  tab = open_finished_flight()
  [end, time, range] = tab.texts(css(".outcome dd")) else panic("there are three figures")
  expect (end, time) == ("500 m northeast", "3 min")

  // Nine fills in ten are within 13.7% of the plan, which gives 440 to 579 m, give or take luck.
  [near, far] =
    range.words().list().filter_map(word => word.to_float()) else panic("it has two ends")
  expect near.is_near(440.0, 6.0) and far.is_near(579.0, 9.0)

  tab.click("Gusts")
  expect tab.texts(css(".outcome dd"))[2] != range
  tab.type("Climb rate", "25")
  expect tab.texts(css(".outcome dd"))[..2] == ["2.0 km northeast", "10 min"]
  expect tab.is_visible("The real balloon, in red, climbed at 5.0 m/s.")
}

test "the map shows the log, the sheets and the flock where each belongs" {
  tab = open_finished_flight()
  tab.click("Map")
  wait(2s)
  red = TestColor { r: 214, g: 52, b: 31, a: 255 }
  expect color_on_map(tab, "#flight", 400.0, 0.0) == red
  expect color_on_map(tab, "#flight", 600.0, 700.0) == red
  expect color_on_map(tab, "#flight", 300.0, 400.0).a == 0

  // The flock goes 300 m east, then 400 m north, and no further.
  expect color_on_map(tab, "#flock", 300.0, 200.0).a > 20
  expect color_on_map(tab, "#flock", 300.0, 400.0).a == 255
  expect color_on_map(tab, "#flock", 300.0, 450.0).a == 0
  expect color_on_map(tab, "#flock", 150.0, 200.0).a == 0

  expect color_on_map(tab, "#winds", 150.0, 0.0).a > 0
  expect color_on_map(tab, "#winds", 600.0, 400.0).a > 0
  expect color_on_map(tab, "#winds", 0.0, 700.0).a == 0
}

test "an earlier flock's mark is where that flock ended" {
  tab = open_finished_flight()
  tab.click("Map")
  wait(2s)
  expect color_on_map(tab, "#ground", 309.0, 412.0).r > 200
  tab.type("Climb rate", "70")
  wait(1s)
  expect color_on_map(tab, "#ground", 309.0, 412.0).r < 150
}

test "odd skies are drawn without a panic" {
  set_time_limit(120s)
  tab = open_page()
  use_log(
    tab,
    each(
      "0,0,0,0\n60,300,0,0",
      "0,900,0,0\n60,-300,50,0",
      "0,0,0,0\n1,0.001,5,0",
      "0,0,500000,4000000\n60,300,500100,4000000",
      "0,-1e9,0,0\n1e8,1e9,1e9,-1e9",
    ),
  )
  tab.type("Progress of the flight", "500")
  wait(500ms)
  expect text_of(tab, "#arrived") == "1,000 of 1,000 at the top"
}

test "picking out the upper layer fades the lower one's sheet, and not its own" {
  tab = open_finished_flight()
  tab.click("Map")
  wait(2s)
  lower = color_on_map(tab, "#winds", 150.0, 0.0)
  upper = color_on_map(tab, "#winds", 600.0, 400.0)
  tab.point_at(css(".chart"), 100.0, 80.0)
  wait(500ms)
  expect color_on_map(tab, "#winds", 150.0, 0.0).a < lower.a / 2
  expect color_on_map(tab, "#winds", 600.0, 400.0) == upper
}

test "from the side, the flock ends at the ceiling, with its specks on the ground below" {
  tab = open_finished_flight()
  tab.click("Side")
  wait(2s)
  box = tab.bounding_box(css(".scene"))

  // At a tilt of 5°, the two rims leave 91.4% of the room for the heights between them.
  (x, middle, half) = (box.width / 2.0, box.height / 2.0 + 23.0, (box.height - 106.0) * 0.457)
  expect tab.color_at(css("#flock"), x, middle - half).a == 255
  expect tab.color_at(css("#flock"), x, middle - half - 12.0).a == 0
  expect tab.color_at(css("#winds"), x, middle - half - 12.0).a == 0
  expect tab.color_at(css("#flock"), x, middle + half).a > 200
}
