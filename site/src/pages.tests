// What the page tests share.
import test_tabs { BrowserTab, open_blank_tab, wait }

// Few frames a second make a whole flight quick to play.
pub fn open_page() -> BrowserTab {
  tab = open_blank_tab()
  tab.set_frame_rate(4)
  tab.visit("/")
  wait(500ms)
  tab
}
