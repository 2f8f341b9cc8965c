import test_tabs { BrowserTab, css, wait }
import ./pages { open_page, text_of }

with test_tabs

fn open_sea_breeze() -> BrowserTab {
  tab = open_page()
  tab.type("Flight log", "sea_breeze")
  tab.type("Tolerance", "20")
  tab
}

// The sea breeze's sky runs from 4 m to 3,010 m.
fn y_of(tab: BrowserTab, height: F64) -> F64 {
  44.0 + (tab.bounding_box(css(".chart")).height - 68.0) * (3010.0 - height) / 3006.0
}

test "pointing at the chart describes the layer at that height, and none above the top" {
  tab = open_sea_breeze()

  // From 14:01 to 14:05, the balloon went 420 m west and 1,420 m north.
  tab.point_at(css(".chart"), 100.0, y_of(tab, 590.0))
  expect text_of(tab, "#layer-card *")
    == "Layer 1: 4 to 610 m | 6.2 m/s toward north (344°), from 4 pairs"
  tab.point_at(css(".chart"), 100.0, y_of(tab, 630.0))
  expect text_of(tab, "#layer-card b") == "Layer 2: 610 to 1,060 m"
  outline = tab.bounding_box(css(".highlight")).y - tab.bounding_box(css(".chart")).y
  expect outline.is_near(y_of(tab, 1060.0), 1.0)
  tab.point_at(css(".chart"), 100.0, y_of(tab, 3030.0))
  expect text_of(tab, "#layer-card b") == "Above 3,010 m"
  tab.hover(css("h1"))
  expect text_of(tab, "#layer-card b") == ""
}

test "the arrow keys step through the layers, and stop at each end" {
  tab = open_sea_breeze()
  for _ in 0..7 { tab.press_in(css(".chart"), "up") }
  expect text_of(tab, "#layer-card b") == "Layer 5: 2,405 to 3,010 m"
  for _ in 0..7 { tab.press_in(css(".chart"), "down") }
  expect text_of(tab, "#layer-card b") == "Layer 1: 4 to 610 m"
}

test "a pair's dot is at its speed and its height" {
  tab = open_sea_breeze()
  wait(500ms)

  // From 14:16 to 14:17 the drift was 9.83 m/s, and the fastest of all was 11.81 m/s.
  x = 50.0 + (tab.bounding_box(css(".chart")).width - 90.0) * 9.83 / 11.81
  expect tab.color_at(css("#profile"), x, y_of(tab, 2332.5)).g < 110
  expect tab.color_at(css("#profile"), x + 10.0, y_of(tab, 2332.5)).g > 200
}

test "a layer that's tapped stays picked out until a tap elsewhere" {
  tab = open_sea_breeze()
  tab.tap(css(".chart"))
  expect text_of(tab, "#layer-card b") == "Layer 3: 1,060 to 1,660 m"
  tab.tap(css(".scene"))
  expect text_of(tab, "#layer-card b") == ""
}

test "the top layer's arrow points up and to the right, toward the northeast" {
  tab = open_sea_breeze()
  wait(500ms)
  (x, y) = (tab.bounding_box(css(".chart")).width - 26.0, y_of(tab, 2707.5))
  expect tab.color_at(css("#profile"), x + 4.0, y - 4.5).g < 150
  expect tab.color_at(css("#profile"), x + 4.0, y + 4.5).g > 200
}
