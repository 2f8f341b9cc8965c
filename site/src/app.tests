import test_tabs { css }
import ./pages { open_page }

with test_tabs

test "the page opens on a flight, with ground below and clear sky beside it" {
  tab = open_page()
  box = tab.bounding_box(css(".scene"))
  expect tab.value("Flight log") == "corkscrew"
  expect tab.color_at(css("#ground"), box.width / 2.0, box.height * 0.8).a == 255
  expect tab.color_at(css("#ground"), 5.0, 5.0).a == 0
}

// The sea breeze's sky is 3,006 m deep.
test "the sliders change the flock and the layers" {
  tab = open_page()
  tab.type("Flight log", "sea_breeze")
  tab.type("Climb rate", "10")
  tab.type("Tolerance", "20")
  expect tab.texts(css(".slider b")) == ["1.0 m/s", "2.0 m/s"]
  expect tab.texts(css(".outcome dd"))[1] == "50 min"
  expect tab.texts(css("#layer-count")) == ["5 layers"]
  tab.type("Tolerance", "200")
  expect tab.texts(css("#layer-count")) == ["1 layer"]
}
