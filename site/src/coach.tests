import test_tabs { BrowserTab, TestColor, css, wait }
import ./playing { color, hold_space, open_game, tension, text }

const blue = TestColor { r: 0x6c, g: 0xc4, b: 0xff, a: 255 }
const violet = TestColor { r: 0xc9, g: 0xa4, b: 0xff, a: 255 }

// A lit sign is filled with its color. These points are just above the words on two of the signs.
fn lit_signs(tab: BrowserTab) -> (Bool, Bool) {
  (color(tab, 650.0, 320.0) == violet, color(tab, 596.0, 462.0) == blue)
}

test "the advice and the signs both say which way the marmot would go" with test_tabs {
  tab = open_game()
  tab.press("space")
  wait(1s)
  expect text(tab, ".coach") == "It's fresh and the lace is slack, so it will take the lowest way."
  expect lit_signs(tab) == (false, true)

  tab.key_down("space")
  wait(600ms)
  expect text(tab, ".coach") == "The lace is tight, so it will bolt straight on."
  expect lit_signs(tab) == (true, false)

  wait(900ms)
  expect text(tab, ".coach") == "Let go! Stretch 1 is about to snap."
}

test "the advice says whether the marmot is making for a dead end, a den or the exit" {
  expect words(:dead_end).starts_with("A dead end. Haul it back")
  expect words(:den).starts_with("It's making for its den! Haul it back")
  expect words(:exit) == "That's the way out. Let it run!"
  expect words(:let_go(17)) == "Let go! Stretch 17 is about to snap."
  expect words(:weak_stretch_next(4)) == "Let go! Stretch 4 is weak, and it's next off the reel."
  expect words(:wedged).ends_with("Let the marmot run.")
  expect words(:reel_nearly_empty) == "The reel is nearly empty!"
}

test "a worn lace is warned of with over 15 points to spare, and the gauge turns red with it"
    with test_tabs {
  set_time_limit(120s)
  tab = open_game()
  tab.resize(400, 500)
  tab.click("Burrow 5: Flint Gallery")

  // Pumping the reel over the rocks wears the lace.
  for _ in 0..11 {
    hold_space(tab, 600ms)
    wait(600ms)
  }

  hold_space(tab, 400ms)
  expect tab.count(css(".straining")) == 0 and not text(tab, ".coach").starts_with("Let go!")
  hold_space(tab, 100ms)
  expect tension(tab) == 48 and text(tab, ".tension small") == "limit 65"
  expect tab.count(css(".straining")) == 1 and text(tab, ".coach").starts_with("Let go!")
}
