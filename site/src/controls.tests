import test_tabs { css, wait }
import ./playing { is_reeling, open_game, tension }

with test_tabs

test "the button reels while it's pressed, even if the pointer is lifted somewhere else" {
  tab = open_game()
  tab.hover("Hold to reel")
  tab.pointer_down()
  wait(500ms)
  expect is_reeling(tab) and tension(tab) > 10
  tab.point_at(css("h1"), 5.0, 5.0)
  expect is_reeling(tab)
  tab.pointer_up()
  expect not is_reeling(tab)
}

test "Enter holds the button down, as Space does" {
  tab = open_game()
  tab.focus("Hold to reel")
  key = each("enter", "space")
  tab.key_down(key)
  expect is_reeling(tab)
  tab.key_up(key)
  expect not is_reeling(tab)
}

test "the reel turns until the last finger or key lets go" {
  tab = open_game()
  tab.finger_down(css("canvas"), 300.0, 500.0)
  tab.finger_down(css("canvas"), 600.0, 500.0, finger: 2)
  tab.key_down("space")
  tab.finger_up()
  tab.key_up("space")
  expect is_reeling(tab)
  tab.finger_up(finger: 2)
  expect not is_reeling(tab)
}

test "a touch that's interrupted lets go" {
  tab = open_game()
  tab.finger_down(css("canvas"), 300.0, 500.0)
  expect is_reeling(tab)
  tab.cancel_touch()
  expect not is_reeling(tab)
}
