// A tab that has fewer wins than the kept hike of the same number.
import test_tabs { BrowserTab, css, open_tab, role, wait }
import ./hiking {
  go_to_next_burrow, is_welcomed, kept_text, lace_shown, next_chase, open_hike, picks_shown,
  reload_into, win, win_first_of_hike_12,
}
import ./playing { hold_space, open_game, text }
import ./rules/hike { Hike }
import ./rules/samples { hike_after, holding }

with test_tabs

test "a tab shows the win that was made in another, and its pick doesn't take that back" {
  set_time_limit(600s)
  first = open_hike(12)
  var hike = Hike(12)
  win(first, edit hike)
  second = open_tab("/")
  second.resize(400, 600)
  second.set_frame_rate(10)
  expect text(second, "h2") == "Hike 12, burrow 2 of 5"

  is_hidden = each(false, true)
  if is_hidden { second.hide() }
  go_to_next_burrow(first)
  win(first, edit hike)
  if is_hidden { second.show() }
  expect text(second, "h2") == "Hike 12, burrow 3 of 5" and is_welcomed(second)
  expect lace_shown(second) == holding(hike.lace) and picks_shown(second) == hike.picks.sorted()

  second.click("Patch stretch {hike.picks[0]}")
  for tab in [first, second] {
    tab.reload()
    expect text(tab, "h2") == "Hike 12, burrow 3 of 5"
    expect picks_shown(tab) == hike.picks[1..].sorted()
  }
}

// The kept text of hike 12 between two chases.
fn between_chases(wins: Int) -> Text { kept_text(hike_after(wins)) }

// The same, 1.5 s into its next chase.
fn in_a_chase(wins: Int) -> Text {
  hike = hike_after(wins)
  var chase = next_chase(hike)
  for _ in 0..150 { chase.tick(false) }
  kept_text(hike, chase: chase)
}

type Place = first_card | first_chase | patches | chase | pause | loss

// Puts a tab somewhere in hike 12, with one win at most.
fn go_to(tab: BrowserTab, place: Place) {
  reload_into(tab, between_chases(1))
  if place is :first_card | :first_chase { tab.press("r") }
  if place is :first_chase | :chase | :pause { tab.press("space") }
  if place == :pause { tab.press("p") }
  if place == :loss { hold_space(tab, 4s) }
}

// The keys, and every button that isn't just for the sound.
const keys = ["space", "r", "p", "h"]

const buttons = [
  "Start", "Resume", "Try again", "Go", "See burrow", "Patch stretch 1", "Hold to reel", "Pause",
  "Start again", "Hike", "Burrow 4: The Sump",
]

// The tab is left behind with no word of it, as a frozen one is, and then `step` is taken.
fn check_catches_up(tab: BrowserTab, further: Str, step: fn()) {
  tab.store(:unsent, "kept_hike", further, is_heard: false)
  step()
  wait(300ms)
  expect tab.stored(:unsent, "kept_hike") == further

  shown = tab.screen()
  tab.reload()
  expect tab.screen() == shown
}

test "wherever an old tab is, no press or wait changes the kept hike, and it shows as reloaded" {
  set_time_limit(600s)
  tab = open_hike(12)
  place = Place.all[each(0..Place.all.size)]
  further = [between_chases(2), in_a_chase(4)]
  for i, key in keys {
    go_to(tab, place)
    check_catches_up(tab, further[i % 2], () => tab.press(key))
  }

  go_to(tab, place)
  for i, button in buttons.filter(it => tab.count(role(:button, it)) > 0 and tab.is_enabled(it)) {
    go_to(tab, place)
    check_catches_up(tab, further[i % 2], () => tab.click(button))
  }

  go_to(tab, place)
  check_catches_up(tab, further[0], () => {
    tab.point_at(css("canvas"), 20.0, 20.0)
    tab.click(css("canvas"))
  })

  go_to(tab, place)
  check_catches_up(tab, further[1], () => {
    tab.hide()
    tab.show()
  })

  if place is :first_chase | :chase {
    go_to(tab, place)
    check_catches_up(tab, further[0], () => wait(1s))
  }
}

test "an old tab's win card catches up too" {
  set_time_limit(300s)
  tab = open_hike(12)
  win_first_of_hike_12(tab)
  check_catches_up(tab, between_chases(3), () => tab.click("Next burrow"))
}

test "a Next burrow that only catches up is still followed by the lull" {
  set_time_limit(300s)
  tab = open_hike(12)
  win_first_of_hike_12(tab)
  tab.store(:unsent, "kept_hike", between_chases(3), is_heard: false)
  tab.click("Next burrow")
  tab.click("Start")
  expect text(tab, "h2") == "Hike 12, burrow 4 of 5"
  wait(720ms)
  tab.click("Start")
  expect tab.count(css(".notice")) == 0
}

test "a pick that only catches up still clears the last one's refusal" {
  tab = open_hike(12)
  go_to(tab, :patches)
  tab.click("Patch stretch 24")
  expect text(tab, ".refused") == "Stretch 24 has no wear to patch."
  tab.store(:unsent, "kept_hike", between_chases(2), is_heard: false)
  tab.click("Patch stretch 24")
  expect text(tab, "h2") == "Hike 12, burrow 3 of 5" and tab.count(css(".refused")) == 0
}

test "an M that only catches up leaves the sound on" {
  tab = open_hike(12)
  tab.store(:unsent, "kept_hike", between_chases(1), is_heard: false)
  tab.press("m")
  expect text(tab, "h2") == "Hike 12, burrow 2 of 5" and tab.is_visible("Turn the sound off")
  tab.press("m")
  expect tab.is_visible("Turn the sound on")
}

test "leaving the field opens any hike but the kept one, which waits for a start" {
  set_time_limit(300s)
  tab = open_game()
  tab.resize(400, 600)
  tab.click("Hike")
  win_first_of_hike_12(open_hike(12))
  for typed in ["412", "12"] {
    tab.type("Hike number", typed)
    tab.press("tab")
    expect text(tab, "h2") == "Hike 412, burrow 1 of 5"
  }

  tab.click("Hold to reel")
  wait(1s)
  expect text(tab, "h2") == "Hike 12, burrow 2 of 5" and is_welcomed(tab)
  expect text(tab, ".picks") == "Picked: 1, 2, 6" and text(tab, ".clock") == "0.0 s"
}

test "a tab that chooses the kept hike's number shows it, and the same press doesn't start it" {
  tab = open_hike(412)
  check_catches_up(tab, between_chases(2), () => {
    tab.type("Hike number", "12")
    tab.click(each("Go", "Start"))
  })

  expect text(tab, "h2") == "Hike 12, burrow 3 of 5"
}

test "typing the kept hike's number and then pressing something else doesn't forget it" {
  set_time_limit(120s)
  tab = open_hike(412)
  tab.store(:unsent, "kept_hike", between_chases(2))
  for button in ["Start again", "Hike", "Burrow 4: The Sump"] {
    tab.type("Hike number", "12")
    tab.click(button)
    expect tab.stored(:unsent, "kept_hike") == between_chases(2)
  }
}

test "a tab plays its own copy if the kept hike is another, no further on, or gone" {
  set_time_limit(120s)
  tab = open_hike(12)
  for other in [kept_text(hike_after(3, number: 14)), in_a_chase(1), "null"] {
    go_to(tab, :patches)
    tab.store(:unsent, "kept_hike", other)
    tab.click("Patch stretch 1")
    for _ in 0..2 {
      expect text(tab, "h2") == "Hike 12, burrow 2 of 5" and picks_shown(tab) == [2, 3]
      tab.reload()
    }
  }
}
