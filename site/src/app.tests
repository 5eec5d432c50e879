import test_tabs { wait }
import ./playing { color, is_occupied, open_game }

with test_tabs

test "the burrow is drawn as a cutaway under the sky" {
  tab = open_game()
  expect color(tab, 640.0, 4.0).b > 200
  expect color(tab, 730.0, 372.0).r == 0x2b
  expect color(tab, 730.0, 450.0).r > 0x50
}

test "the marmot waits for the first press, and then draws the lace down the tunnel that it takes" {
  tab = open_game()
  wait(3s)
  expect not is_occupied(tab, 410.0, 385.0)
  tab.press("space")
  wait(10s)
  expect is_occupied(tab, 410.0, 385.0) and is_occupied(tab, 580.0, 435.0)
  expect not is_occupied(tab, 730.0, 372.0)
}
