import test_tabs { css, wait }
import ./playing { color, is_occupied, open_game }

with test_tabs

test "the burrow is drawn as a cutaway under the sky" {
  tab = open_game()
  expect color(tab, 640.0, 4.0).b > 200
  expect color(tab, 730.0, 372.0).r == 0x2b
  expect color(tab, 730.0, 450.0).r > 0x50

  // The rock is 55% of the way along the first tunnel.
  expect color(tab, 307.0, 393.0).r == 0xb4
}

test "the marmot waits for the first press, and then draws the lace down the tunnel that it takes" {
  tab = open_game()
  wait(3s)
  expect not is_occupied(tab, 410.0, 385.0)
  tab.press("space")
  wait(10s)
  expect is_occupied(tab, 410.0, 385.0) and is_occupied(tab, 580.0, 435.0)
  expect not is_occupied(tab, 730.0, 372.0)
}

test "the page fits a phone either way up" {
  tab = open_game()
  (width, height) = each((360, 640), (844, 390))
  tab.resize(width, height)
  tab.click("Start")
  wait(200ms)
  expect not tab.overflows_horizontally(css("html, header, footer, .gauge"))
  button = tab.bounding_box("Hold to reel")
  expect button.y + button.height <= F64(height)
}

test "a screen that's too narrow for the burrow has a map of it" {
  tab = open_game()
  tab.resize(360, 640)
  wait(200ms)

  // The map is 140 pixels wide, and has a green dot for the exit.
  expect color(tab, 212.0 + 1110.0 * 140.0 / 1280.0, 70.0).g == 0xdc
}

test "so has a phone on its side, which is too low for it" {
  tab = open_game()
  tab.resize(844, 390)
  tab.click("Burrow 7: The Old Warren")
  wait(200ms)

  // This is the red dot for a den that's below the bottom of the picture.
  expect color(tab, 696.0 + 800.0 * 140.0 / 1280.0, 114.0).g == 0x6a
}

test "random clicks and keys never break the page" {
  set_time_limit(120s)
  open_game().run_random_steps(40)
}
