// Helpers for the page's tests.
import test_tabs { BrowserTab, TestColor, css, open_tab, wait }

// At this size, a pixel of the canvas is a pixel of the world.
pub fn open_game() -> BrowserTab {
  tab = open_tab("/")
  tab.resize(1280, 810)
  tab.set_frame_rate(10)
  wait(200ms)
  tab
}

pub fn color(tab: BrowserTab, x: F64, y: F64) -> TestColor { tab.color_at(css("canvas"), x, y) }

pub fn text(tab: BrowserTab, selector: Str) -> Text { tab.texts(css(selector)).join(" | ") }

fn figure(tab: BrowserTab, selector: Str) -> Int {
  text(tab, selector).to_int() else panic("a gauge shows a number")
}

pub fn tension(tab: BrowserTab) -> Int { figure(tab, ".tension b") }
pub fn strength(tab: BrowserTab) -> Int { figure(tab, ".strength b") }

// The clock's time, in tenths of a second.
pub fn tenths_shown(tab: BrowserTab) -> Int {
  text(tab, ".clock").replace(".", "").strip_suffix(" s")?.to_int()
    else panic("a clock shows a time")
}

pub fn is_reeling(tab: BrowserTab) -> Bool {
  tab.attribute("Hold to reel", "aria-pressed") == "true"
}

pub fn hold_space(tab: BrowserTab, time: Duration) {
  tab.key_down("space")
  wait(time)
  tab.key_up("space")
}

// The marmot rests just short of each fork, and this holds on as it sets off again.
pub fn win_first_burrow(tab: BrowserTab) {
  tab.click("Start")
  wait(5s)
  hold_space(tab, 1200ms)
  wait(4200ms)
  hold_space(tab, 1300ms)
  wait(9s)
}

// Whether anything is drawn over the tunnel, in a cut across it.
pub fn is_occupied(tab: BrowserTab, x: F64, y: F64) -> Bool {
  List.filled_by(12, i => y - 4.0 + 2.0 * F64(i)).any(down => color(tab, x, down).r > 180)
}
