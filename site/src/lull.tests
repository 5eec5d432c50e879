// After "Next burrow" in a hike, the chase can't be started until the player has stopped pumping.
import test_tabs { BrowserTab, css, open_blank_tab, wait }
import ./hiking { choose, lace_shown, open_hike }
import ./keeper { win_first_of_hike_12 }
import ./patches { picks_shown }
import ./playing { hold_space, text }

with test_tabs

fn is_at_the_patches(tab: BrowserTab) -> Bool {
  text(tab, "h2") == "Hike 12, burrow 2 of 5" and text(tab, ".clock") == "0.0 s"
}

// Plays the first burrow of hike 12 up to 0.4 s before its win.
fn start_to_win(tab: BrowserTab) {
  tab.click("Start")
  wait(14.1s)
  hold_space(tab, 600ms)
  wait(7s)
}

test "a finger that's still tapping the picture doesn't skip the patches" {
  set_time_limit(120s)
  tab = open_blank_tab()
  tab.add_touch_screen()
  tab.resize(390, 800)
  tab.visit("/")
  tab.set_frame_rate(10)
  tab.tap("Hike")
  choose(tab, "12")
  start_to_win(tab)

  picture = tab.bounding_box(css("canvas"))
  for _ in 0..12 {
    tab.finger_down(css("main"), picture.width / 2.0, picture.y + picture.height - 42.0)
    wait(100ms)
    tab.finger_up()
    wait(400ms)
  }

  expect is_at_the_patches(tab) and picks_shown(tab) == [1, 2, 6]
  tab.tap("Patch stretch 2")
  expect picks_shown(tab) == [1, 6]
  wait(1s)
  tab.tap("Start")
  wait(500ms)
  expect text(tab, ".clock") == "0.5 s"
}

test "nor does pumping Enter" {
  set_time_limit(120s)
  tab = open_hike(12, width: 1280, height: 810)
  start_to_win(tab)
  tab.focus("Hold to reel")
  for _ in 0..12 {
    tab.press("enter")
    wait(500ms)
  }

  expect is_at_the_patches(tab) and picks_shown(tab) == [1, 2, 6]
}

test "Space that's held too soon never starts the chase, and a later press does" {
  set_time_limit(120s)
  tab = open_hike(12)
  win_first_of_hike_12(tab)
  tab.click("Next burrow")
  wait(200ms)
  hold_space(tab, 2s)
  expect is_at_the_patches(tab)
  wait(1s)
  expect is_at_the_patches(tab)

  tab.press("space")
  wait(200ms)
  expect text(tab, ".clock") == "0.2 s" and lace_shown(tab)[..6] == [100, 100, 98, 99, 98, 100]
}
