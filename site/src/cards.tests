import test_tabs { becomes_true, css, wait }
import ./playing { color, hold_space, is_occupied, open_game, tension, text, win_first_burrow }

with test_tabs

test "a tight lace at both forks wins the first burrow, and leads on to the second" {
  set_time_limit(120s)
  tab = open_game()
  expect text(tab, "h2") == "1. The Front Porch"
  win_first_burrow(tab)
  expect text(tab, "h2") == "You got your boot back!"
  expect text(tab, ".notice p").starts_with("The marmot gave it up after {text(tab, ".clock")}.")

  // The marmot is standing in the exit, and the lace has been reeled home.
  expect color(tab, 1112.0, 145.0).r == 0xc9
  expect not is_occupied(tab, 730.0, 372.0)

  tab.press("enter")
  expect text(tab, "h2") == "2. Short of Breath" and text(tab, ".clock") == "0.0 s"
}

test "holding on snaps the lace, and a player who's still pumping doesn't skip the news" {
  tab = open_game()
  tab.key_down("space")
  wait(5s)
  tab.key_repeat("space")
  tab.key_up("space")
  tab.press("space")
  expect text(tab, "h2") == "Snap!"
  expect text(tab, ".notice p").starts_with("Stretch 1 could hold 100, and the tension went past")

  tab.click("Try again")
  wait(1s)
  expect text(tab, "h2") == "1. The Front Porch" and tension(tab) == 0
}

test "a marmot that's left alone in the second burrow gets home" {
  set_time_limit(120s)
  tab = open_game()
  tab.click("Burrow 2: Short of Breath")
  tab.click("Start")
  expect becomes_true(25s, () => tab.is_visible("Try again"))
  expect text(tab, "h2") == "Your boot is now a pillow"
}

test "choosing a burrow drops the chase that's going on, and any card that it had coming" {
  tab = open_game()
  hold_space(tab, each(1s, 2500ms))
  tab.click("Burrow 3: Three Ways")
  wait(2s)
  expect text(tab, "h2") == "3. Three Ways" and text(tab, ".clock") == "0.0 s"
  tab.click("Start")
  wait(2100ms)
  expect text(tab, ".clock") == "2.1 s" and tension(tab) == 0
}

test "a marmot that's left to go round the Roundabout takes all 24 stretches" {
  set_time_limit(120s)
  tab = open_game()
  tab.resize(400, 500)
  tab.click("Burrow 6: The Roundabout")
  tab.click("Start")
  wait(38s)
  expect text(tab, "h2") == "Out of lace" and tab.count(css("li.out")) == 24
}
