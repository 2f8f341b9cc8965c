// What the page tests share.
import test_tabs { BrowserTab, css, open_blank_tab, wait }

// Few frames a second make a whole flight quick to play.
pub fn open_page() -> BrowserTab {
  tab = open_blank_tab()
  tab.set_frame_rate(4)
  tab.visit("/")
  wait(500ms)
  tab
}

pub fn text_of(tab: BrowserTab, selector: Str) -> Text { tab.texts(css(selector)).join(" | ") }

// Some pixels from down the middle of one of the scene's canvases, to tell whether it has changed.
pub fn glimpse(tab: BrowserTab, canvas: Str) -> List<Int> {
  box = tab.bounding_box(css(".scene"))
  List.filled_by(24, at => {
    color =
      tab.color_at(css(canvas), box.width * (0.3 + F64(at % 5) / 10.0), box.height * F64(at) / 24.0)
    color.r + color.a
  })
}
