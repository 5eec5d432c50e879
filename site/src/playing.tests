// Helpers for the page's tests.
import test_tabs { BrowserTab, TestColor, becomes_true, css, open_tab, wait }

// At this size, a pixel of the canvas is a pixel of the world.
pub fn open_game() -> BrowserTab {
  tab = open_tab("/")
  tab.resize(1280, 810)
  tab.set_frame_rate(10)
  wait(200ms)
  tab
}

pub fn color(tab: BrowserTab, x: F64, y: F64) -> TestColor { tab.color_at(css("canvas"), x, y) }

pub fn text(tab: BrowserTab, selector: Str) -> Text { tab.texts(css(selector)).join(" | ") }

fn figure(tab: BrowserTab, selector: Str) -> Int {
  text(tab, selector).to_int() else panic("a gauge shows a number")
}

pub fn tension(tab: BrowserTab) -> Int { figure(tab, ".tension b") }
pub fn strength(tab: BrowserTab) -> Int { figure(tab, ".strength b") }

pub fn is_reeling(tab: BrowserTab) -> Bool {
  tab.attribute("Hold to reel", "aria-pressed") == "true"
}

pub fn hold_space(tab: BrowserTab, time: Duration) {
  tab.key_down("space")
  wait(time)
  tab.key_up("space")
}

// Left alone, the marmot would get to the first fork after 5.3 seconds. This pumps the reel from a
// little before each fork until the marmot is past it.
pub fn win_first_burrow(tab: BrowserTab) {
  tab.click("Start")
  wait(3500ms)
  pump(tab, 4s)
  wait(1500ms)
  for _ in 0..40 {
    if text(tab, ".coach") == "That's the way out. Let it run!" { break }
    pump(tab, 500ms)
  }

  expect becomes_true(15s, () => tab.is_visible("Next burrow"))
}

// Keeps the tension near 45, by watching the gauge.
fn pump(tab: BrowserTab, time: Duration) {
  for _ in 0..time.ms() / 100 {
    if tension(tab) < 45 { hold_space(tab, 100ms) } else { wait(100ms) }
  }
}
