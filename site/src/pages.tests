// What the page tests share: ways to open the page, to use it, and to read it back.
import test_tabs { BrowserTab, css, open_blank_tab, wait }
import ./rules/helpers { as_lines }

// A climb at 5 m/s. The wind is 2 and then 4 m/s toward the east up to 1,000 m, and above that it's
// 8 m/s toward the north. The balloon ends 1,000 m from the launch.
pub const small_log =
  "time,height,east,north\n0,0,0,0\n100,500,200,0\n200,1000,600,0\n300,1500,600,800"

// A climb at 5 m/s to 12,000 m, in a wind of 10 m/s toward the east.
pub const one_layer = "0,0,0,0 / 2400,12000,24000,0"

pub const no_marks = "Try another rate to compare where they land."

// Few frames a second make a whole flight quick to play.
pub fn open_page() -> BrowserTab {
  tab = open_blank_tab()
  tab.set_frame_rate(4)
  tab.visit("/")
  wait(500ms)
  tab
}

// Painting takes most of a test's time, so this suits one that doesn't look at the sky.
pub fn open_paused() -> BrowserTab {
  tab = open_page()
  tab.click("Pause")
  tab
}

// Opens the page on a log, and climbs through it at 5 m/s.
pub fn open_log(rows: Str) -> BrowserTab {
  tab = open_page()
  use_log(tab, as_lines(rows))
  tab.type("Climb rate", "50")
  tab
}

pub fn use_log(tab: BrowserTab, text: Str) {
  tab.click("Use your own")
  tab.type("Readings", text)
  tab.click("Use this log")
}

// For a tab that already has a log of its own.
pub fn change_log(tab: BrowserTab, rows: Str) {
  tab.click("Edit your log")
  tab.type("Readings", as_lines(rows))
  tab.click("Use this log")
}

pub fn enter_burst(tab: BrowserTab, entry: Str) {
  tab.type("Burst height", entry)
  tab.press("enter")
}

pub fn text_of(tab: BrowserTab, selector: Str) -> Text { tab.texts(css(selector)).join(" | ") }

// Where a typical balloon bursts and when, where it lands and when, and the search radius.
pub fn outcome(tab: BrowserTab) -> List<Text> { tab.texts(css(".outcome dd")) }

pub fn typical_burst(tab: BrowserTab) -> Text { outcome(tab)[0] }
pub fn typical_landing(tab: BrowserTab) -> Text { outcome(tab)[2] }
pub fn typical_flight(tab: BrowserTab) -> Text { outcome(tab)[..4].join(" | ") }

// The page has to give the radius in this unit.
pub fn search_radius(tab: BrowserTab, unit: Str) -> F64 {
  outcome(tab)[4].strip_suffix(" {unit}")?.to_float() else panic("it's in that unit")
}

pub fn real_climb_rate(tab: BrowserTab) -> Text { text_of(tab, "#climb-rate + small") }
pub fn real_fall_rate(tab: BrowserTab) -> Text { text_of(tab, "#fall-rate + small") }
pub fn real_landing(tab: BrowserTab) -> Text { text_of(tab, "#real-landing b") }

// Some pixels from down the middle of one of the scene's canvases, to tell whether it has changed.
pub fn glimpse(tab: BrowserTab, canvas: Str) -> List<Int> {
  box = tab.bounding_box(css(".scene"))
  List.filled_by(24, at => {
    color =
      tab.color_at(css(canvas), box.width * (0.3 + F64(at % 5) / 10.0), box.height * F64(at) / 24.0)
    color.r + color.a
  })
}
