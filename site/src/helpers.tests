import test_tabs { BrowserTab, css, open_blank_tab, wait }

// The canvas is then 900 pixels wide and 800 high. Few frames are painted, to keep tests quick.
pub fn open_page() -> BrowserTab {
  tab = open_blank_tab()
  tab.resize(1300, 800)
  tab.set_reduced_motion(true)
  tab.set_frame_rate(5)
  tab.visit("/")
  wait(1s)
  tab
}

pub fn text_of(tab: BrowserTab, selector: Str) -> Text { tab.texts(css(selector)).join(" | ") }

pub fn press_canvas(tab: BrowserTab, x: F64, y: F64) {
  tab.point_at(css("canvas"), x, y)
  tab.pointer_down()
}
