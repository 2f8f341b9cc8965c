// What the page tests share.
import test_tabs { BrowserTab, css, open_blank_tab, wait }

// Few frames a second make a whole flight quick to play.
pub fn open_page() -> BrowserTab {
  tab = open_blank_tab()
  tab.set_frame_rate(4)
  tab.visit("/")
  wait(500ms)
  tab
}

pub fn text_of(tab: BrowserTab, selector: Str) -> Text { tab.texts(css(selector)).join(" | ") }

// Some pixels from down the middle of one of the scene's canvases, to tell whether it has changed.
pub fn glimpse(tab: BrowserTab, canvas: Str) -> List<Int> {
  box = tab.bounding_box(css(".scene"))
  List.filled_by(24, at => {
    color =
      tab.color_at(css(canvas), box.width * (0.3 + F64(at % 5) / 10.0), box.height * F64(at) / 24.0)
    color.r + color.a
  })
}

// A climb at 5 m/s. The wind is 2 and then 4 m/s toward the east up to 1,000 m, and above that it's
// 8 m/s toward the north. The balloon ends 1,000 m from the launch.
pub const small_log =
  "time,height,east,north\n0,0,0,0\n100,500,200,0\n200,1000,600,0\n300,1500,600,800"

pub fn use_log(tab: BrowserTab, text: Str) {
  tab.click("Use your own")
  tab.type("Readings", text)
  tab.click("Use this log")
}
