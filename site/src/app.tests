import test_tabs { css, open_tab, wait }

with test_tabs

test "the page opens on a flight, with ground below and clear sky beside it" {
  tab = open_tab("/")
  wait(100ms)
  box = tab.bounding_box(css(".scene"))
  expect tab.value("Flight log") == "corkscrew"
  expect tab.color_at(css("#ground"), box.width / 2.0, box.height * 0.8).a == 255
  expect tab.color_at(css("#ground"), 5.0, 5.0).a == 0
}
