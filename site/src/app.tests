import test_tabs { BrowserTab, wait }
import ./playing { color, open_game }

with test_tabs

// Whether anything is drawn over the tunnel, in a cut across it.
fn is_occupied(tab: BrowserTab, x: F64, y: F64) -> Bool {
  List.filled_by(12, i => y - 4.0 + 2.0 * F64(i)).any(down => color(tab, x, down).r > 180)
}

test "the burrow is drawn as a cutaway under the sky" {
  tab = open_game()
  expect color(tab, 640.0, 4.0).b > 200
  expect color(tab, 730.0, 372.0).r == 0x2b
  expect color(tab, 730.0, 450.0).r > 0x50
}

test "the marmot waits for the first press, and then draws the lace down the tunnel that it takes" {
  tab = open_game()
  wait(3s)
  expect not is_occupied(tab, 410.0, 385.0)
  tab.press("space")
  wait(10s)
  expect is_occupied(tab, 410.0, 385.0) and is_occupied(tab, 580.0, 435.0)
  expect not is_occupied(tab, 730.0, 372.0)
}
