import test_tabs { BrowserTab, css }
import ./pages { open_page, small_log, text_of, use_log }

with test_tabs

fn row(tab: BrowserTab, number: Int) -> Text { text_of(tab, "tbody tr:nth-child({number}) > *") }

test "the layers are listed from the top down, and follow the tolerance" {
  tab = open_page()
  use_log(tab, small_log)
  tab.type("Tolerance", "20")
  expect tab.count(css("tbody tr")) == 2
  expect row(tab, 1) == "2 | 1,000 | 1,500 | 8.0 | north (0°) | 1"
  expect row(tab, 2) == "1 | 0 | 1,000 | 3.0 | east (90°) | 2"
  tab.type("Tolerance", "19")
  expect row(tab, 2) == "2 | 500 | 1,000 | 4.0 | east (90°) | 1"
  expect row(tab, 3) == "1 | 0 | 500 | 2.0 | east (90°) | 1"
}

test "the layers can be downloaded" {
  tab = open_page()
  use_log(tab, "0,10,0,0\n100,500,-250,0\n200,1000,-250,900")
  tab.click("Download as CSV")
  expect tab.downloads()[0].body.utf8_lossy().lines() == [
    "layer,bottom (m),top (m),eastward (m/s),northward (m/s),pairs",
    "1,10,500,-2.5,0,1",
    "2,500,1000,0,9,1",
  ]
}

test "every pair is listed with its layer, or with why it has none" {
  tab = open_page()
  tab.type("Flight log", "sea_breeze")
  tab.type("Tolerance", "20")
  expect text_of(tab, "#usable")
    == "17 of 20 pairs of readings are usable. 1 reading was left out for sharing a time. "
      + "1 line couldn't be read. See the numbers"
  tab.click("Pairs of readings")
  expect tab.count(css("tbody tr")) == 20
  expect row(tab, 1) == "1 | 3 and 4 | 4 | 4 |  |  |  | Barely moving"
  expect row(tab, 8) == "8 | 10 and 12 | 905 | 1,060 | 1.3 | southeast (120°) | 2 | Used"
  expect row(tab, 10) == "10 | 13 and 15 | 1,210 | 1,505 | 7.1 | southeast (153°) | 3 | Used"
  expect row(tab, 14) == "14 | 18 and 19 | 1,955 | 65,535 |  |  |  | Too fast to be real"
}

test "the method gives the limits on a pair's speed in meters a second" {
  method = text_of(open_page(), "#workings p")
  expect method.contains("slower than 0.3 m/s or faster than 200 m/s.")
  expect method.contains("reached at over 30 m/s and left at over 30 m/s the opposite way.")
}

test "the pairs of a rest are listed as barely moving, and the method gives the rule and its limits" {
  tab = open_page()
  use_log(tab, "0,0,0,0\n60,30,0,0\n120,0,0,0\n720,3000,6000,0")
  expect text_of(tab, "#usable") == "1 of 3 pairs of readings are usable. See the numbers"
  expect text_of(tab, "tbody tr > *") == "1 | 0 | 3,000 | 10.0 | east (90°) | 1"
  tab.click("Pairs of readings")
  expect text_of(tab, "tbody tr > :last-child") == "Barely moving | Barely moving | Used"

  method = text_of(tab, "#workings p")
  expect method.contains("at least 2 min later. If all are within 30 m of where they began")
  expect method.contains("lose up to 30 m of the flight at each end")
  expect method.contains("A shorter wait, or a fix that wanders further, still counts as wind.")
}

test "the method gives the fall's rules and their limits" {
  method = text_of(open_page(), "#workings p")
  expect method.contains("the speed doubles with every 12 km.")
  expect method.contains("under 1 or over 30 m/s.") and method.contains("falls at 1 m/s or more")
  expect method.contains("taken as flat, and a landing on a hill can look like a lost signal.")
  expect method.contains("Another day has other winds")
}

test "on a phone, the table of layers shows each wind's direction without scrolling sideways" {
  set_time_limit(120s)
  tab = open_page()
  tab.type("Flight log", "jet_stream")
  for width in [360, 390, 700] {
    tab.resize(width, 844)
    expect text_of(tab, "thead th:nth-child(5)") == "Toward"
    expect row(tab, 3) == "8 | 15,396 | 15,859 | 18.4 | southeast (145°) | 2"
    box = tab.bounding_box(css("table"))
    expect box.x + box.width <= F64(width) and not tab.overflows_horizontally(css(".layers"))
  }
}
