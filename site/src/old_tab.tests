// A tab that has fewer wins than the kept hike of the same number.
import json
import test_tabs { BrowserTab, css, open_tab, role, wait }
import ./hiking {
  go_to_next_burrow, holding, is_welcomed, lace_shown, next_chase, open_hike, picks_shown, win,
  win_first_of_hike_12,
}
import ./playing { hold_space, text }
import ./rules/bookmark { bookmark_for }
import ./rules/hike { Hike, HikeNumber, win_leaving }

with test_tabs

test "a tab shows the win that was made in another, and its pick doesn't take that back" {
  set_time_limit(600s)
  first = open_hike(12)
  var hike = Hike(12)
  win(first, edit hike)
  second = open_tab("/")
  second.resize(400, 600)
  second.set_frame_rate(10)
  expect text(second, "h2") == "Hike 12, burrow 2 of 5"

  is_hidden = each(false, true)
  if is_hidden { second.hide() }
  go_to_next_burrow(first)
  win(first, edit hike)
  if is_hidden { second.show() }
  expect text(second, "h2") == "Hike 12, burrow 3 of 5" and is_welcomed(second)
  expect lace_shown(second) == holding(hike.lace) and picks_shown(second) == hike.picks.sorted()

  second.click("Patch stretch {hike.picks[0]}")
  for tab in [first, second] {
    tab.reload()
    expect text(tab, "h2") == "Hike 12, burrow 3 of 5"
    expect picks_shown(tab) == hike.picks[1..].sorted()
  }
}

// A kept hike's text. With `ticks`, a chase has been under way for that long.
fn saved(number: HikeNumber, wins: Int, ticks: Int = 0) -> Text {
  var hike = Hike(number)
  for _ in 0..wins {
    hike.add_win(win_leaving([66, 85, 73, 85, 91], lace: hike.patched_lace()))
  }

  if ticks == 0 { return json.encode(bookmark_for(hike, none)) }

  var chase = next_chase(hike)
  for _ in 0..ticks { chase.tick(false) }
  json.encode(bookmark_for(hike, chase))
}

type Place = first_card | first_chase | patches | chase | pause | loss

// Puts a tab somewhere in hike 12, with one win at most.
fn go_to(tab: BrowserTab, place: Place) {
  tab.store(:unsent, "kept_hike", saved(12, 1), is_heard: false)
  tab.reload()
  if place is :first_card | :first_chase { tab.press("r") }
  if place is :first_chase | :chase | :pause { tab.press("space") }
  if place == :pause { tab.press("p") }
  if place == :loss { hold_space(tab, 4s) }
}

// The keys, and every button that isn't just for the sound.
const keys = ["space", "r", "p", "h"]

const buttons = [
  "Start", "Resume", "Try again", "Go", "See burrow", "Patch stretch 1", "Hold to reel", "Pause",
  "Start again", "Hike", "Burrow 4: The Sump",
]

// The tab is left behind with no word of it, as a frozen one is, and then `step` is taken.
fn check_catches_up(tab: BrowserTab, further: Str, step: fn()) {
  tab.store(:unsent, "kept_hike", further, is_heard: false)
  step()
  wait(300ms)
  expect tab.stored(:unsent, "kept_hike") == further

  shown = tab.screen()
  tab.reload()
  expect tab.screen() == shown
}

test "wherever an old tab is, no press or wait changes the kept hike, and it shows as reloaded" {
  set_time_limit(600s)
  tab = open_hike(12)
  place = Place.all[each(0..Place.all.size)]
  further = [saved(12, 2), saved(12, 4, ticks: 150)]
  for i, key in keys {
    go_to(tab, place)
    check_catches_up(tab, further[i % 2], () => tab.press(key))
  }

  go_to(tab, place)
  for i, button in buttons.filter(it => tab.count(role(:button, it)) > 0 and tab.is_enabled(it)) {
    go_to(tab, place)
    check_catches_up(tab, further[i % 2], () => tab.click(button))
  }

  go_to(tab, place)
  check_catches_up(tab, further[0], () => {
    tab.point_at(css("canvas"), 20.0, 20.0)
    tab.click(css("canvas"))
  })

  go_to(tab, place)
  check_catches_up(tab, further[1], () => {
    tab.hide()
    tab.show()
  })

  if place is :first_chase | :chase {
    go_to(tab, place)
    check_catches_up(tab, further[0], () => wait(1s))
  }
}

test "an old tab's win card catches up too" {
  set_time_limit(300s)
  tab = open_hike(12)
  win_first_of_hike_12(tab)
  check_catches_up(tab, saved(12, 3), () => tab.click("Next burrow"))
}

test "a tab that chooses the kept hike's number shows it, and the same press doesn't start it" {
  tab = open_hike(412)
  check_catches_up(tab, saved(12, 2), () => {
    tab.type("Hike number", "12")
    tab.click(each("Go", "Start"))
  })

  expect text(tab, "h2") == "Hike 12, burrow 3 of 5"
}

test "typing the kept hike's number and then pressing something else doesn't forget it" {
  set_time_limit(120s)
  tab = open_hike(412)
  tab.store(:unsent, "kept_hike", saved(12, 2))
  for button in ["Start again", "Hike", "Burrow 4: The Sump"] {
    tab.type("Hike number", "12")
    tab.click(button)
    expect tab.stored(:unsent, "kept_hike") == saved(12, 2)
  }
}

test "a tab plays its own copy if the kept hike is another, no further on, or gone" {
  set_time_limit(120s)
  tab = open_hike(12)
  for other in [saved(14, 3), saved(12, 1, ticks: 150), "null"] {
    go_to(tab, :patches)
    tab.store(:unsent, "kept_hike", other)
    tab.click("Patch stretch 1")
    for _ in 0..2 {
      expect text(tab, "h2") == "Hike 12, burrow 2 of 5" and picks_shown(tab) == [2, 3]
      tab.reload()
    }
  }
}
