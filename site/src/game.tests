import test_tabs { css, wait }
import ./hiking { is_at_first_card, lace_shown, win }
import ./playing { hold_space, open_game, text }
import ./rules/samples { holding }
import ./words { seconds }

with test_tabs

test "a loss ends the hike, and the most burrows won are kept" {
  set_time_limit(300s)
  tab = hiking.open_hike(12)
  expect is_at_first_card(tab, 12) and text(tab, ".record") == "No burrows won yet"
  var hike = Hike(12)
  for wins in 1..=2 {
    win(tab, edit hike)
    expect text(tab, "h2") == "You got your boot back!" and tab.count(css(".goals")) == 0
    expect text(tab, ".whereabouts") == "Hike 12, burrow {wins} of 5. You won {wins} of 5."
    hiking.go_to_next_burrow(tab)
  }

  expect text(tab, "h2") == "Hike 12, burrow 3 of 5" and lace_shown(tab) == holding(hike.lace)
  hold_space(tab, 4s)
  expect text(tab, "h2") == "Snap!" and text(tab, ".notice p").contains("could hold")
  expect text(tab, ".whereabouts") == "Hike 12, burrow 3 of 5. You won 2 of 5."

  tab.click("Try again")
  expect is_at_first_card(tab, 12)
  hike = Hike(12)
  win(tab, edit hike)
  tab.reload()
  expect text(tab, "h2") == "Hike 12, burrow 2 of 5"
  tab.click("Hike")
  hiking.choose(tab, "12")
  expect is_at_first_card(tab, 12) and text(tab, ".record") == "Best: 2 burrows"
}

test "a finished hike gives the time of its chases alone, and Hike moves on to the next" {
  set_time_limit(300s)
  tab = hiking.open_hike(1)
  var hike = Hike(1)
  for wins in 1..=5 {
    win(tab, edit hike)
    if wins < 5 { hiking.go_to_next_burrow(tab) }

    // Time on a card doesn't count.
    wait(2s)
  }

  expect text(tab, "h2") == "Hike finished"
  expect text(tab, ".notice [role=status]") == "The five chases took {seconds(hike.ticks)} in all."
  expect tab.stored(:unsent, "records") is none
  tab.press("r")
  expect text(tab, ".record") == "Best: 5 burrows, in {seconds(hike.ticks)}"
  tab.reload()
  tab.click("Hike")
  expect is_at_first_card(tab, 2)
}

test "R, Start again and Hike all go back to the first card, with a new lace" {
  set_time_limit(300s)
  tab = hiking.open_hike(1)
  for way in ["r", "Start again", "Hike"] {
    var hike = Hike(1)
    win(tab, edit hike)
    hiking.go_to_next_burrow(tab)
    hold_space(tab, 500ms)
    tab.press("p")
    expect text(tab, ".whereabouts") == "Hike 1, burrow 2 of 5"
    if way == "r" { tab.press(way) } else { tab.click(way) }
    expect is_at_first_card(tab, 1) and text(tab, ".record") == "Best: 1 burrow"
  }
}

test "a hike leaves the seven burrows, their lace and their stars as they were" {
  set_time_limit(300s)
  tab = hiking.open_hike(1)
  saved = `{"burrows":{"The Sump":{"stars":2,"ticks":9000}}}`
  tab.store(:unsent, "records", saved)
  var hike = Hike(1)
  win(tab, edit hike)
  expect lace_shown(tab) != List.filled(24, 100)
  expect tab.texts(css("nav [aria-pressed=true]")) == ["Hike"]

  tab.click("Burrow 4: The Sump")
  expect tab.attribute("Burrow 4: The Sump", "aria-description") == "2 of 3 stars"
  expect lace_shown(tab) == List.filled(24, 100) and tab.stored(:unsent, "records") == saved

  // It snaps at 2.24 s, and the clock rounds up.
  tab.click("Burrow 1: The Front Porch")
  hold_space(tab, 4s)
  expect text(tab, ".clock") == "2.3 s"
  expect text(tab, ".notice p").starts_with("Stretch 1 could hold 100,")
}

test "in a hike, the help says that R starts the hike again" {
  tab = open_game()
  tab.click("Hike")
  tab.press("h")
  expect tab.is_visible("Start this hike again")
}
