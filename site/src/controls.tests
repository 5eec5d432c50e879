import test_tabs { css, wait }
import ./playing { is_reeling, open_game, tension, tenths_shown, text }

with test_tabs

test "the button reels while it's pressed, even if the pointer is lifted somewhere else" {
  tab = open_game()
  tab.hover("Hold to reel")
  tab.pointer_down()
  wait(500ms)
  expect is_reeling(tab) and tension(tab) > 10
  tab.point_at(css("h1"), 5.0, 5.0)
  expect is_reeling(tab)
  tab.pointer_up()
  expect not is_reeling(tab)
}

test "Enter holds the button down, as Space does" {
  tab = open_game()
  tab.focus("Hold to reel")
  key = each("enter", "space")
  tab.key_down(key)
  expect is_reeling(tab)
  tab.key_up(key)
  expect not is_reeling(tab)
}

test "the reel turns until the last finger or key lets go" {
  tab = open_game()
  tab.finger_down(css("canvas"), 300.0, 500.0)
  tab.finger_down(css("canvas"), 600.0, 500.0, finger: 2)
  tab.key_down("space")
  tab.finger_up()
  tab.key_up("space")
  expect is_reeling(tab)
  tab.finger_up(finger: 2)
  expect not is_reeling(tab)
}

test "a touch that's interrupted lets go" {
  tab = open_game()
  tab.finger_down(css("canvas"), 300.0, 500.0)
  expect is_reeling(tab)
  tab.cancel_touch()
  expect not is_reeling(tab)
}

test "a pause stops the clock and lets go of the reel, and the next press carries on" {
  tab = open_game()
  tab.key_down("space")
  wait(500ms)
  tab.press("p")
  (clock, pull) = (text(tab, ".clock"), tension(tab))
  wait(2s)
  expect text(tab, "h2") == "Paused" and (text(tab, ".clock"), tension(tab)) == (clock, pull)
  tab.click("Resume")
  expect not is_reeling(tab)

  tab.key_up("space")
  tab.click("Pause")
  tab.key_down("space")
  wait(500ms)
  expect is_reeling(tab) and tension(tab) > pull
}

test "P pauses and resumes a chase, but doesn't start one" {
  tab = open_game()
  tab.press("p")
  wait(1s)
  expect text(tab, "h2") == "1. The Front Porch" and text(tab, ".clock") == "0.0 s"

  tab.click("Start")
  wait(1s)
  tab.press("p")
  wait(2s)
  expect text(tab, "h2") == "Paused" and text(tab, ".clock") == "1.0 s"

  tab.press("p")
  wait(1s)
  expect tab.count(css(".notice")) == 0 and text(tab, ".clock") == "2.0 s"
}

test "leaving the tab pauses the chase" {
  tab = open_game()
  tab.key_down("space")
  tab.hide()
  tab.show()
  expect text(tab, "h2") == "Paused" and not is_reeling(tab)
}

test "the help pauses the chase, and Space closes it without reeling" {
  tab = open_game()
  tab.click("Start")
  tab.press("h")
  expect tab.is_visible("Start this burrow again")
  tab.press_in("Got it", "space")
  expect text(tab, "h2") == "Paused"
}

test "R starts the burrow again" {
  tab = open_game()
  tab.key_down("space")
  wait(1s)
  tab.press("r")
  tab.key_repeat("space")
  wait(500ms)
  expect text(tab, "h2") == "1. The Front Porch" and tension(tab) == 0
}

test "Enter that's still held when the lace snaps doesn't press Try again" {
  tab = open_game()
  tab.focus("Hold to reel")
  tab.key_down("enter")
  wait(4s)
  expect tab.is_focused("Try again")
  tab.key_repeat("enter")
  expect text(tab, "h2") == "Snap!"
}

test "the sound stays off after a reload" {
  tab = open_game()
  tab.click("Turn the sound off")
  tab.reload()
  expect tab.is_visible("Turn the sound on")
  tab.press("m")
  expect tab.is_visible("Turn the sound off")
}

test "a chase keeps time at any frame rate, and slows down only under ten frames a second" {
  set_time_limit(120s)
  tab = open_game()
  tab.resize(400, 500)
  (rate, tenths) = each((60, 20), (25, 20), (10, 20), (5, 10))
  tab.set_frame_rate(rate)
  tab.click("Start")
  wait(400ms)
  started = tenths_shown(tab)
  wait(2s)
  expect (tenths_shown(tab) - started - tenths).abs() <= 1
}
