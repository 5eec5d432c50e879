import test_tabs { BrowserTab, TestColor, wait }
import ./playing { color, open_game, text }

with test_tabs

const blue = TestColor { r: 0x6c, g: 0xc4, b: 0xff, a: 255 }
const violet = TestColor { r: 0xc9, g: 0xa4, b: 0xff, a: 255 }

// A lit sign is filled with its color. These points are just above the words on two of the signs.
fn lit_signs(tab: BrowserTab) -> (Bool, Bool) {
  (color(tab, 650.0, 320.0) == violet, color(tab, 596.0, 462.0) == blue)
}

test "the advice and the signs both say which way the marmot would go" {
  tab = open_game()
  tab.press("space")
  wait(1s)
  expect text(tab, ".coach") == "It's fresh and the lace is slack, so it will take the lowest way."
  expect lit_signs(tab) == (false, true)

  tab.key_down("space")
  wait(600ms)
  expect text(tab, ".coach") == "The lace is tight, so it will bolt straight on."
  expect lit_signs(tab) == (true, false)

  wait(900ms)
  expect text(tab, ".coach") == "Let go! Stretch 1 is about to snap."
}
