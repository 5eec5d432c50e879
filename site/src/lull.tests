// After "Next burrow" in a hike, the chase can't be started until the player has stopped pumping.
import test_tabs { BrowserTab, css, open_blank_tab, wait }
import ./hiking {
  choose, kept_text, lace_shown, next_chase, next_win, open_hike, picks_shown,
  play_first_of_hike_12, reload_into, turn_ticks, win_first_of_hike_12,
}
import ./playing { Way, hold_space, lift, put_down, text }
import ./rules/samples { hike_after }

with test_tabs

const just_before_the_win = 21.7s

fn is_at_the_patches(tab: BrowserTab) -> Bool {
  text(tab, "h2") == "Hike 12, burrow 2 of 5" and text(tab, ".clock") == "0.0 s"
}

test "a finger that's still tapping the picture doesn't skip the patches" {
  set_time_limit(120s)
  tab = open_blank_tab()
  tab.add_touch_screen()
  tab.resize(390, 800)
  tab.visit("/")
  tab.set_frame_rate(10)
  tab.tap("Hike")
  choose(tab, "12")
  play_first_of_hike_12(tab, just_before_the_win)

  picture = tab.bounding_box(css("canvas"))
  for _ in 0..12 {
    tab.finger_down(css("main"), picture.width / 2.0, picture.y + picture.height - 42.0)
    wait(100ms)
    tab.finger_up()
    wait(400ms)
  }

  expect is_at_the_patches(tab) and picks_shown(tab) == [1, 2, 6]
  tab.tap("Patch stretch 2")
  expect picks_shown(tab) == [1, 6]
  wait(1s)
  tab.tap("Start")
  wait(500ms)
  expect text(tab, ".clock") == "0.5 s"
}

test "nor does pumping Enter" {
  set_time_limit(120s)
  tab = open_hike(12, width: 1280, height: 810)
  play_first_of_hike_12(tab, just_before_the_win)
  tab.focus("Hold to reel")
  for _ in 0..12 {
    tab.press("enter")
    wait(500ms)
  }

  expect is_at_the_patches(tab) and picks_shown(tab) == [1, 2, 6]
}

test "Space that's held too soon never starts the chase, and a later press does" {
  set_time_limit(120s)
  tab = open_hike(12)
  win_first_of_hike_12(tab)
  tab.click("Next burrow")
  wait(200ms)
  hold_space(tab, 2s)
  expect is_at_the_patches(tab)
  wait(1s)
  expect is_at_the_patches(tab)

  tab.press("space")
  wait(200ms)
  expect text(tab, ".clock") == "0.2 s" and lace_shown(tab)[..6] == [100, 100, 98, 99, 98, 100]
}

// A kept hike whose chase is a tick from its win.
fn nearly_won() -> Text {
  hike = hike_after(1, holds: [66, 85, 73])
  var chase = next_chase(hike)
  won = next_win(hike)
  for tick in 0..won.chase.ticks - 1 { chase.tick(won.turns[tick / turn_ticks]) }
  kept_text(hike, chase: chase)
}

fn open_win_card() -> BrowserTab {
  tab = open_hike(12)
  reload_into(tab, nearly_won())
  tab.click("Resume")
  wait(2s)
  tab
}

fn has_started(tab: BrowserTab) -> Bool { tab.count(css(".picks")) == 0 }

fn looks_unavailable(tab: BrowserTab) -> Bool { tab.attribute("Start", "aria-disabled") == "true" }

test "no run of presses, short or long, starts the chase until 0.7 s after the last is let go" {
  set_time_limit(300s)
  tab = open_win_card()
  tab.click("Next burrow")
  last = Way.all[each(0..Way.all.size)]
  for i, other in Way.all {
    for turn, way in [other, last] {
      wait(680ms)
      put_down(tab, way)
      wait(if (i + turn) % 2 == 0 { 50ms } else { 1s })
      expect not has_started(tab) and looks_unavailable(tab)
      lift(tab, way)
    }
  }

  wait(680ms)
  expect not has_started(tab) and looks_unavailable(tab)
  wait(40ms)
  expect not has_started(tab) and not looks_unavailable(tab)
  put_down(tab, last)
  lift(tab, last)
  expect has_started(tab)
}

test "a key that's held from the win's card on isn't left alone, through a pick or a P" {
  set_time_limit(120s)
  tab = open_win_card()
  key = each("space", "enter")
  tab.key_down(key)
  if key == "space" { tab.click("Next burrow") }
  offered = picks_shown(tab)
  tab.click("Patch stretch {offered[0]}")
  tab.press("p")
  wait(2s)
  tab.click("Start")
  expect picks_shown(tab) == offered[1..]

  tab.key_up(key)
  wait(720ms)
  tab.click("Start")
  expect has_started(tab)
}

test "a press that ends elsewhere or is never reported doesn't keep the chase from starting" {
  set_time_limit(120s)
  tab = open_win_card()
  tab.click("Next burrow")
  put_down(tab, :start)
  tab.point_at(css("h1"), 5.0, 5.0)
  tab.pointer_up()
  put_down(tab, :finger_on_start)
  tab.cancel_touch()
  wait(720ms)
  expect not looks_unavailable(tab)

  other = open_win_card()
  other.key_down("enter")
  other.hide()
  other.show()
  wait(720ms)
  expect not looks_unavailable(other)
}

test "every other card starts at once, even just after Next burrow" {
  set_time_limit(120s)
  tab = open_win_card()
  tab.click("Next burrow")
  match each("reload", "r", "seven") {
    "reload" => tab.reload()
    "r" => tab.press("r")
    else => tab.click("Burrow 4: The Sump")
  }

  tab.click("Start")
  tab.press("p")
  tab.click("Resume")
  wait(300ms)
  expect text(tab, ".clock") == "0.3 s"
}
