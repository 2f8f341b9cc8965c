import test_tabs { BrowserTab, TestColor, css, wait }
import ./pages {
  enter_burst, one_layer, open_log, open_page, outcome, search_radius, small_log, text_of, use_log,
}

with test_tabs

const red = TestColor { r: 214, g: 52, b: 31, a: 255 }
const blue = TestColor { r: 10, g: 102, b: 214, a: 255 }

// It should land 600 m east and 800 m north, so a map that fits that has the small log's scale.
const lost_log = "0,-500,0,0\n100,0,300,400\n150,-250,450,600"

// The scene's geometry is worked out here by hand, and not taken from camera.stet, so that a slip
// there shows. The scene is a drum whose ground has a radius of 1. This many pixels above and below
// it are kept for words.
const top_margin = 76.0
const bottom_margin = 30.0

// The drum is 2 wide, and leaves a little room at each side.
const width_in_radii = 2.3

// The flights are fitted within this share of the ground's radius.
const flight_reach = 0.66

// At the side view's tilt of 5°, the drum's height of 1.85 shows as 1.843, and its two rims add
// 0.174. So the heights get 91.4% of the room.
const side_height_in_radii = 1.843
const side_share_of_room = 0.914

// The part of the scene between its margins, in pixels. `x` and `y` are its center.
data Room { x: F64, y: F64, width: F64, height: F64 }

fn room_in(tab: BrowserTab) -> Room {
  box = tab.bounding_box(css(".scene"))
  height = box.height - top_margin - bottom_margin
  Room { x: box.width / 2.0, y: top_margin + height / 2.0, width: box.width, height }
}

// In pixels. The sky's floor is `half` below `middle`, and its ceiling is as far above. `radius` is
// the ground's.
data SideView { x: F64, middle: F64, half: F64, radius: F64 }

fn side_view(tab: BrowserTab) -> SideView {
  room = room_in(tab)
  tall = room.height * side_share_of_room
  SideView { x: room.x, middle: room.y, half: tall / 2.0, radius: tall / side_height_in_radii }
}

// The pixel of a place on the map, which is given from its center in the ground's radius.
fn pixel_on_map(tab: BrowserTab, right: F64, down: F64) -> (F64, F64) {
  room = room_in(tab)
  radius = min(room.width / width_in_radii, room.height / 2.0)
  (room.x + right * radius, room.y + down * radius)
}

// The small log's map is centered on the middle of its track, 300 m east and 400 m north, whose
// ends are 500 m from there.
fn color_on_map(tab: BrowserTab, canvas: Str, east: F64, north: F64) -> TestColor {
  scale = flight_reach / 500.0
  (x, y) = pixel_on_map(tab, (east - 300.0) * scale, (400.0 - north) * scale)
  tab.color_at(css(canvas), x, y)
}

// The pixels on a short slant through a place on the map.
fn colors_near(tab: BrowserTab, canvas: Str, right: F64, down: F64) -> List<TestColor> {
  (x, y) = pixel_on_map(tab, right, down)
  List.filled_by(7, at => tab.color_at(css(canvas), x + F64(at - 3), y + F64(at - 3)))
}

// Pixels from across the middle of the scene, at one level.
fn row_of(tab: BrowserTab, canvas: Str, y: F64) -> List<TestColor> {
  center = room_in(tab).x
  List.filled_by(25, at => tab.color_at(css(canvas), center + F64(at - 12) * 12.0, y))
}

// Shows the end of a flight at twice the log's climb rate, which drifts half as far. It falls
// for 31.0 s at 8 m/s north and 64.8 s at 3 m/s east, and so lands 494 m east and 648 m north.
fn open_finished_flight(log: Str = small_log) -> BrowserTab {
  tab = open_page()
  use_log(tab, log)
  tab.type("Climb rate", "100")
  tab.type("Fall rate", "150")
  tab.click("Gusts")
  tab.type("Progress of the flight", "500")
  tab
}

test "the figures say where the flock bursts and lands" {
  set_time_limit(120s)
  tab = open_finished_flight()
  figures = outcome(tab)
  expect figures[..4] == ["500 m northeast", "3 min", "494 m east, 648 m north", "4 min"]

  // Rates vary by 8.3%, which over drifts of 500 and 315 m comes to 49 m. Nine in ten are within
  // 1.65 times that, give or take luck.
  expect search_radius(tab, "m").is_near(81.0, 5.0)

  tab.click("Gusts")
  expect outcome(tab)[4] != figures[4]
  tab.type("Climb rate", "25")
  expect outcome(tab)[..2] == ["2.0 km northeast", "10 min"]
  expect tab.is_visible("The real balloon, in red, climbed at 5.0 m/s.")
}

test "the map shows the log and the flock where each belongs, with pale trails and no sheets" {
  set_time_limit(120s)
  tab = open_finished_flight()
  tab.click("Map")
  wait(2s)
  expect color_on_map(tab, "#flight", 400.0, 0.0) == red
  expect color_on_map(tab, "#flight", 600.0, 700.0) == red
  expect color_on_map(tab, "#flight", 300.0, 400.0).a == 0

  // The flock goes 300 m east, then 648 m north, then 194 m east, and no further.
  expect 10 < color_on_map(tab, "#flock", 300.0, 200.0).a < 40
  expect color_on_map(tab, "#flock", 494.0, 648.0).a > 200
  expect color_on_map(tab, "#flock", 600.0, 648.0).a == 0
  expect color_on_map(tab, "#flock", 150.0, 200.0).a == 0

  expect color_on_map(tab, "#winds", 150.0, 0.0).a == 0
  expect color_on_map(tab, "#winds", 600.0, 400.0).a == 0
}

test "an earlier flock's mark is where that flock landed" {
  set_time_limit(120s)
  tab = open_finished_flight()
  tab.click("Map")
  wait(2s)
  expect color_on_map(tab, "#ground", 494.0, 648.0).r > 200

  // A much slower flock would land beyond the track, and so move the map.
  tab.type("Climb rate", "99")
  wait(1s)
  expect color_on_map(tab, "#ground", 494.0, 648.0).r < 150
}

test "odd skies are drawn without a panic" {
  set_time_limit(120s)
  tab = open_page()
  use_log(
    tab,
    each(
      "0,0,0,0\n60,300,0,0",
      "0,900,0,0\n60,-300,50,0",
      "0,0,0,0\n1,0.001,5,0",
      "0,0,500000,4000000\n60,300,500100,4000000",
      "0,-1e9,0,0\n1e8,1e9,1e9,-1e9",
    ),
  )
  tab.type("Progress of the flight", "500")
  wait(500ms)
  expect text_of(tab, "#arrived") == "1,000 of 1,000 landed"
}

test "on the map, picking out a layer shows just its own sheet" {
  set_time_limit(120s)
  tab = open_finished_flight()
  tab.click("Map")
  wait(2s)
  for is_upper in [false, true] {
    tab.press_in(css(".chart"), "up")
    wait(500ms)
    expect (color_on_map(tab, "#winds", 150.0, 0.0).a > 0) == not is_upper
    expect (color_on_map(tab, "#winds", 600.0, 400.0).a > 0) == is_upper
    expect color_on_map(tab, "#winds", 0.0, 700.0).a == 0
  }
}

test "picking out the upper layer fades the lower one's sheet, and not its own" {
  set_time_limit(120s)
  tab = open_finished_flight()
  tab.click("Side")
  wait(2s)
  SideView { x, middle, half, .. } = side_view(tab)

  // The sheets are a third and five sixths of the way up.
  (low, high) = (middle + half / 3.0 + 10.0, middle - half * 2.0 / 3.0)
  (lower, upper) = (tab.color_at(css("#winds"), x, low), tab.color_at(css("#winds"), x, high))
  tab.point_at(css(".chart"), 100.0, 80.0)
  wait(500ms)
  expect tab.color_at(css("#winds"), x, low).a < lower.a / 2
  expect tab.color_at(css("#winds"), x, high) == upper and upper.a > 0
}

test "from the side, the flock turns at the ceiling, and its specks are on the ground" {
  set_time_limit(120s)
  tab = open_finished_flight()
  tab.click("Side")
  wait(2s)
  SideView { x, middle, half, radius } = side_view(tab)
  expect tab.color_at(css("#flock"), x, middle - half + 2.0).a > 20
  expect tab.color_at(css("#flock"), x, middle - half - 12.0).a == 0
  expect tab.color_at(css("#winds"), x, middle - half - 12.0).a == 0

  // The ground's radius is 758 m, and the landing is 194 m east and 248 m north of its middle.
  expect tab.color_at(css("#flock"), x + radius * 0.256, middle + half - radius * 0.029).a > 200
  expect tab.color_at(css("#flock"), x, middle + half).a == 0
}

test "after a lost signal, a dashed red line leads to a mark where the real balloon should land" {
  set_time_limit(120s)
  tab = open_finished_flight(log: lost_log)
  tab.click("Map")
  wait(2s)
  way = List.filled_by(
    10,
    at => color_on_map(tab, "#flight", 540.0 + F64(at) * 1.5, 720.0 + F64(at) * 2.0),
  )
  expect way.has(red) and way.any(color => color.g > 200)
  expect color_on_map(tab, "#flight", 608.0, 792.0) == red
}

test "the circle is around the typical landing, and has the radius that the page gives" {
  set_time_limit(120s)
  tab = open_finished_flight()
  tab.click("Map")
  wait(2s)
  radius = search_radius(tab, "m")
  expect color_on_map(tab, "#flight", 494.0, 648.0) == blue
  expect color_on_map(tab, "#flight", 494.3 - radius, 648.0) == blue
  expect color_on_map(tab, "#flight", 494.3, 648.0 + radius) == blue
  expect color_on_map(tab, "#flight", 494.0, 648.0 + radius / 2.0).a == 0
}

// The log falls to as far below the launch as it rose above it.
test "the ground is drawn at the launch's height, even if the log goes lower" {
  set_time_limit(120s)
  tab = open_finished_flight(log: "0,1000,0,0\n200,2000,0,0\n600,0,0,0")
  tab.click("Side")
  wait(2s)
  SideView { x, middle, half, .. } = side_view(tab)
  expect tab.color_at(css("#flight"), x, middle) == blue
  expect tab.color_at(css("#ground"), x, middle).a == 255
  expect tab.color_at(css("#ground"), x, middle + half).a == 0
  expect tab.color_at(css("#flock"), x, middle + 12.0).a == 0
}

test "the jet stream's landings, circle and track are plain on the map, on a phone too" {
  set_time_limit(120s)
  tab = open_page()
  tab.resize(each(1280, 390), 844)
  tab.type("Flight log", "jet_stream")
  tab.type("Progress of the flight", "500")
  tab.click("Map")
  wait(2s)
  expect text_of(tab, "#arrived") == "1,000 of 1,000 landed"

  // The track, the circle's center, some specks and the circle's rim are in a row.
  expect colors_near(tab, "#flight", 0.0, 0.097).has(red)
  expect colors_near(tab, "#flight", 0.4, 0.094).has(blue)
  expect colors_near(tab, "#flock", 0.44, 0.1).any(color => color.a > 150)
  expect colors_near(tab, "#flight", 0.52, 0.094).has(blue)
  for right in [0.0, 0.3, 0.4, 0.5] {
    expect colors_near(tab, "#winds", right, 0.094).all(color => color.a == 0)
  }

  // The trails that lead there are far paler than a speck.
  expect colors_near(tab, "#flock", 0.25, 0.16).all(color => 0 < color.a < 40)
}

test "rising balloons are black, and falling ones are amber" {
  set_time_limit(120s)
  tab = open_finished_flight()
  tab.click("Map")
  tab.type("Progress of the flight", "275")
  wait(2s)

  // The last are still rising at 300 m east and 250 m north, and the first falling at 550 m north.
  rising = colors_near(tab, "#flock", 0.0, 0.2)
  falling = colors_near(tab, "#flock", 0.0, -0.2)
  expect rising.any(color => color.a == 255 and color.r < 40)
  expect rising.all(color => color.r <= color.b) and falling.any(color => color.r > color.b + 150)
}

// The map reaches from the launch to the furthest landing, about 49 km east.
test "a faster fall leaves a mark at 41.3 km, with its label clear of the landings" {
  set_time_limit(120s)
  tab = open_log(one_layer)
  tab.type("Progress of the flight", "500")
  tab.type("Fall rate", "100")
  tab.click("Map")
  wait(2s)
  expect text_of(tab, "#marks") == "Earlier flocks: 5.0 up, 5.0 down. Wipe"
  expect colors_near(tab, "#ground", 0.45, 0.0).any(color => color.r < 150)
  expect colors_near(tab, "#ground", 0.22, 0.0).all(color => color.r > 200)

  // The nearest room would cover the new circle, so the label is a line further up.
  expect colors_near(tab, "#flight", 0.5, -0.127).any(color => color.a > 150)
  expect colors_near(tab, "#flight", 0.5, 0.0).all(color => color.a == 0)
}

// Both flocks and their circles are within the span of the log's track, so the view stays put.
test "a lower burst turns the flock there, and leaves the sheets as they were" {
  set_time_limit(120s)
  tab = open_finished_flight(log: "0,0,0,0\n200,1000,600,100\n300,1500,700,900")
  tab.click("Side")
  wait(2s)
  SideView { middle, half, .. } = side_view(tab)
  (lower, upper) = (middle + half / 3.0, middle - half * 2.0 / 3.0)
  sheets = row_of(tab, "#winds", lower) + row_of(tab, "#winds", upper)
  expect sheets.any(color => color.a > 0) and row_of(tab, "#flock", upper).any(color => color.a > 0)

  // That's halfway up. The burst is 400 m south of the ground's middle, so it shows 14 px lower.
  enter_burst(tab, "750")
  wait(2s)
  expect row_of(tab, "#flock", middle + 24.0).any(color => color.a > 0)
  expect row_of(tab, "#flock", middle + 8.0).all(color => color.a == 0)
  expect row_of(tab, "#flock", upper).all(color => color.a == 0)
  expect row_of(tab, "#winds", lower) + row_of(tab, "#winds", upper) == sheets
}
