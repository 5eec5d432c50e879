// Helpers for the page's tests.
import test_tabs { BrowserTab, TestColor, css, open_tab, wait }

// At this size, a pixel of the canvas is a pixel of the world.
pub fn open_game() -> BrowserTab {
  tab = open_tab("/")
  tab.resize(1280, 810)
  tab.set_frame_rate(10)
  wait(200ms)
  tab
}

pub fn color(tab: BrowserTab, x: F64, y: F64) -> TestColor { tab.color_at(css("canvas"), x, y) }

pub fn text(tab: BrowserTab, selector: Str) -> Text { tab.texts(css(selector)).join(" | ") }

fn figure(tab: BrowserTab, selector: Str) -> Int {
  text(tab, selector).to_int() else panic("a gauge shows a number")
}

pub fn tension(tab: BrowserTab) -> Int { figure(tab, ".tension b") }
pub fn strength(tab: BrowserTab) -> Int { figure(tab, ".strength b") }

pub fn is_reeling(tab: BrowserTab) -> Bool {
  tab.attribute("Hold to reel", "aria-pressed") == "true"
}

pub fn hold_space(tab: BrowserTab, time: Duration) {
  tab.key_down("space")
  wait(time)
  tab.key_up("space")
}
