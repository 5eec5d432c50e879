// rules/hike.tests has the exact figures for picking. These use a lace that a real win has worn.
import test_tabs { BrowserTab, css, wait }
import ./hiking { go_to_next_burrow, lace_shown, open_hike, picks_shown, win, win_first_of_hike_12 }
import ./playing { strength, tension, text }
import ./rules/hike { Hike }
import ./rules/samples { holding }

with test_tabs

fn after_a_win() -> (BrowserTab, Hike) {
  tab = open_hike(14)
  var hike = Hike(14)
  win(tab, edit hike)
  go_to_next_burrow(tab)
  (tab, hike)
}

test "a pick can be swapped for another, and it's patched however the chase is started" {
  set_time_limit(300s)
  (tab, hike) = after_a_win()
  expect tab.texts(css(".lace b")) == holding(hike.lace).map(holds => "{holds}")
  expect lace_shown(tab)[..5] == [97, 91, 94, 98, 98]
  expect picks_shown(tab) == [1, 2, 3] and text(tab, ".picks") == "Picked: 1, 2, 3"

  tab.click("Patch stretch 4")
  expect text(tab, ".refused") == "You have just three patches. Take one back first."
  tab.press_in("Patch stretch 2", "enter")
  expect tab.count(css(".refused")) == 0
  tab.click("Patch stretch 24")
  expect text(tab, ".refused") == "Stretch 24 has no wear to patch."
  tab.press_in("Patch stretch 5", "enter")
  expect text(tab, ".picks") == "Picked: 1, 3, 5"

  match each("space", "start", "picture") {
    "space" => tab.key_down("space")
    "start" => tab.click("Start")
    else => {
      tab.point_at(css("canvas"), 20.0, 20.0)
      tab.pointer_down()
    }
  }

  expect lace_shown(tab) == [100, 91, 100, 98, 100] + holding(hike.lace)[5..].list()
  expect (strength(tab), tension(tab), text(tab, ".tension small")) == (100, 0, "limit 91")
  expect tab.count(css(".lace button")) == 0
}

test "picks that are taken back patch nothing, nor does a pause, and they aren't saved up" {
  set_time_limit(300s)
  (tab, first) = after_a_win()
  var hike = first
  for stretch in copy hike.picks {
    tab.click("Patch stretch {stretch}")
    _ = hike.toggle(stretch)
  }

  expect text(tab, ".picks") == "Nothing is picked" and tab.count(css(".lace button")) == 24
  tab.click("Start")
  tab.press("p")
  expect lace_shown(tab) == holding(hike.lace) and tab.count(css(".lace button")) == 0

  win(tab, edit hike, button: "Resume")
  tab.click("Next burrow")
  expect picks_shown(tab).size == 3 and lace_shown(tab).count(holds => holds < 100) >= 6
}

test "resuming a chase doesn't patch the picks again" {
  set_time_limit(300s)
  (tab, hike) = after_a_win()
  tab.click("Start")
  while hike.picks.all(stretch => lace_shown(tab)[stretch - 1] == 100) { wait(2s) }
  tab.press("p")
  (lace, clock) = (lace_shown(tab), text(tab, ".clock"))
  tab.click("Resume")
  expect (lace_shown(tab), text(tab, ".clock")) == (lace, clock)
}

test "a refusal shows for 4 s, and changes no pick" {
  set_time_limit(300s)
  tab = open_hike(12)
  win_first_of_hike_12(tab)
  tab.click("Next burrow")
  tab.click("Patch stretch 24")
  wait(3.9s)
  expect text(tab, ".refused") == "Stretch 24 has no wear to patch."
  wait(200ms)
  expect tab.count(css(".refused")) == 0 and picks_shown(tab) == [1, 2, 6]
}

test "Tab leads from the card to the stretches" {
  set_time_limit(300s)
  (tab, _) = after_a_win()
  expect tab.is_focused("Start")
  for _ in 0..3 { tab.press("tab") }
  expect tab.is_focused("Patch stretch 2")
}
