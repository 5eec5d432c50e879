import json
import test_tabs { BrowserTab, css, open_tab, wait }
import ./hiking {
  choose, go_to_next_burrow, is_at_first_card, is_welcomed, kept_text, lace_shown, next_chase,
  next_win, open_hike, picks_shown, play_first_of_hike_12, reload_into, replay, win,
  win_first_of_hike_12,
}
import ./playing { hold_space, is_reeling, open_game, strength, tension, text }
import ./rules/bookmark { Bookmark }
import ./rules/samples { hike_after, holding }
import ./words { seconds }

with test_tabs

// What the stretches hold after `win_first_of_hike_12`.
fn worn() -> List<Int> {
  [98, 98, 98, 99, 98, 96, 99, 99, 99].list() + List.filled(15, 100)
}

fn opens_as_usual(tab: BrowserTab) -> Bool {
  tab.reload()
  text(tab, "h2") == "1. The Front Porch" and not is_welcomed(tab)
}

test "a reload carries on with the lace and the picks, until the hike is lost" {
  set_time_limit(300s)
  tab = open_hike(12)
  win_first_of_hike_12(tab)
  tab.reload()
  wait(2s)
  expect text(tab, "h2") == "Hike 12, burrow 2 of 5" and is_welcomed(tab)
  expect text(tab, ".clock") == "0.0 s"
  expect lace_shown(tab) == worn() and picks_shown(tab) == [1, 2, 6]

  tab.click("Patch stretch 2")
  tab.click("Patch stretch 3")
  tab.reload()
  tab.reload()
  expect lace_shown(tab) == worn() and picks_shown(tab) == [1, 3, 6] and is_welcomed(tab)

  // The clock only shows tenths, so the exact time comes from the rules and what was kept.
  kept = json.decode<Bookmark>(tab.stored(:unsent, "kept_hike") else "")
  expect (kept.hike.number, kept.hike.wins) == (12, 1)
  var chase = next_chase(kept.hike)
  while chase.outcome is none { chase.tick(true) }
  expect chase.outcome is some(:snapped(2)) and chase.ticks == 213

  tab.key_down("space")
  expect lace_shown(tab)[..6] == [100, 98, 100, 99, 98, 100]
  wait(4s)
  tab.key_up("space")
  expect text(tab, ".clock") == "2.2 s" and text(tab, ".notice p").starts_with("Stretch 2 could")
  expect text(tab, ".whereabouts") == "Hike 12, burrow 2 of 5. You won 1 of 5."

  expect opens_as_usual(tab)
  tab.click("Hike")
  choose(tab, "12")
  expect is_at_first_card(tab, 12) and text(tab, ".record") == "Best: 1 burrow"
  expect not is_welcomed(tab)
}

test "reloads and waits add nothing to a hike's time, and a finished hike is forgotten" {
  set_time_limit(300s)
  tab = open_hike(1)
  var hike = Hike(1)
  win(tab, edit hike)
  for burrow in 2..=5 {
    tab.reload()
    tab.set_frame_rate(1)
    wait(1m)
    tab.set_frame_rate(10)
    expect text(tab, "h2") == "Hike 1, burrow {burrow} of 5" and is_welcomed(tab)
    win(tab, edit hike)
  }

  expect text(tab, ".notice [role=status]") == "The five chases took {seconds(hike.ticks)} in all."
  expect opens_as_usual(tab)
  tab.click("Hike")
  expect is_at_first_card(tab, 2)
}

test "a hike is forgotten however it's left, whether or not the page was reloaded into it" {
  set_time_limit(300s)
  tab = open_hike(12)
  way = each("r", "Start again", "Hike", "Burrow 4: The Sump")
  for is_reloaded in [false, true] {
    win_first_of_hike_12(tab)
    if is_reloaded { tab.reload() }
    if way == "r" { tab.press(way) } else { tab.click(way) }
    expect not is_welcomed(tab) and opens_as_usual(tab)
    tab.click("Hike")
    choose(tab, "12")
    expect text(tab, ".record") == "Best: 1 burrow"
  }
}

test "a hike isn't kept before its first win" {
  tab = open_hike(412)
  if each(false, true) { hold_space(tab, 1.5s) }
  expect opens_as_usual(tab) and (tab.stored_keys(:unsent) + tab.stored_keys(:local)).is_empty()
}

test "a kept hike that can't be read leaves the stars and the records as they were" {
  set_time_limit(300s)
  tab = open_hike(12)
  tab.store(:unsent, "records", `{"burrows":{"The Sump":{"stars":2,"ticks":9000}}}`)
  tab.store(:unsent, "hikes", `{"hikes":[[12,{"wins":2}]]}`)
  win_first_of_hike_12(tab)
  expect tab.stored(:unsent, "kept_hike") is not none
  tab.store(:unsent, "kept_hike", "junk")
  expect opens_as_usual(tab)
  expect tab.attribute("Burrow 4: The Sump", "aria-description") == "2 of 3 stars"
  tab.click("Hike")
  choose(tab, "12")
  expect text(tab, ".record") == "Best: 2 burrows"

  // The next win is kept in its place.
  win_first_of_hike_12(tab)
  tab.reload()
  expect is_welcomed(tab)
}

test "a full storage doesn't put a notice over the reel, or stop a hike from being forgotten" {
  set_time_limit(300s)
  tab = open_hike(12)
  win_first_of_hike_12(tab)
  go_to_next_burrow(tab)
  tab.set_storage_full(true)
  tab.click("Patch stretch 2")
  hold_space(tab, 4s)
  expect text(tab, "h2") == "Snap!" and not tab.is_visible("Dismiss")
  expect opens_as_usual(tab)

  // This is the notice, for a setting that can't be saved.
  tab.press("m")
  expect tab.is_visible("Dismiss")
}

fn open_second_burrow() -> BrowserTab {
  tab = open_hike(12)
  win_first_of_hike_12(tab)
  go_to_next_burrow(tab)
  tab
}

fn gauges(tab: BrowserTab) -> (Text, Int, Int, List<Int>) {
  (text(tab, ".clock"), tension(tab), strength(tab), lace_shown(tab))
}

test "a chase that's under way comes back paused, with all of its wear and none of the time away" {
  set_time_limit(300s)
  tab = open_second_burrow()
  tab.click("Start")
  wait(4s)
  tab.key_down("space")
  wait(700ms)
  before = gauges(tab)
  expect before.0 == "4.7 s" and before.1 > 0 and before.3[0] < 100

  match each("reload", "pause", "call", "reopen") {
    "pause" => tab.press("p")
    "call" => tab.hide()
    "reopen" => tab.visit("/")
    else => {}
  }

  tab.reload()
  tab.show()
  wait(3s)
  expect text(tab, "h2") == "Paused" and text(tab, ".whereabouts") == "Hike 12, burrow 2 of 5"
  expect is_welcomed(tab) and gauges(tab) == before
  expect not is_reeling(tab) and tab.count(css(".lace button")) == 0

  tab.click("Resume")
  expect gauges(tab) == before
  wait(500ms)
  tab.press("p")
  expect text(tab, ".clock") == "5.2 s" and not is_welcomed(tab)
}

test "a reload can't take back the patches, or a loss whose card hasn't come yet" {
  set_time_limit(300s)
  tab = open_second_burrow()
  tab.click("Start")
  tab.reload()
  expect text(tab, "h2") == "Paused" and lace_shown(tab)[..6] == [100, 100, 98, 99, 98, 100]

  hold_space(tab, 2.5s)
  expect tab.count(css(".notice")) == 0 and opens_as_usual(tab)
}

test "a win counts before its card comes" {
  set_time_limit(300s)
  tab = open_hike(12)
  play_first_of_hike_12(tab, 22.2s)
  expect tab.count(css(".notice")) == 0
  tab.reload()
  expect text(tab, "h2") == "Hike 12, burrow 2 of 5" and lace_shown(tab) == worn()
}

test "a page that dies loses less than a second, and a chase in other tunnels isn't opened" {
  set_time_limit(300s)
  tab = open_second_burrow()
  tab.click("Start")
  wait(3.5s)
  saved = tab.stored(:unsent, "kept_hike") else ""
  expect json.decode<Bookmark>(saved).chase is some(chase) and 250 < chase.ticks <= 350

  tab.press("p")
  tab.store(:unsent, "kept_hike", saved.replace(`"number":12`, `"number":13`))
  expect opens_as_usual(tab)
}

test "reloads all through a chase leave its end as it would have been, to the tick" {
  set_time_limit(300s)
  tab = open_hike(12)
  var hike = Hike(12)
  win(tab, edit hike)
  won = next_win(hike)
  replay(tab, won, () => {
    tab.reload()
    tab.click(css("#onward"))
  })

  hike.add_win(won.chase)
  kept = json.decode<Bookmark>(tab.stored(:unsent, "kept_hike") else "")
  expect kept.hike == hike and kept.chase is none
}

// Here the page has the most to check as it reads the chase.
test "a chase comes back with the marmot at the back of a dead end" {
  hike = hike_after(1)
  var chase = next_chase(hike)
  while chase.outcome is none and not chase.trail.has_reached(:dead_end) {
    is_near_fork = chase.trail.length > chase.burrow[0].length - 4000 and chase.trail.legs.size == 1
    chase.tick(is_near_fork and chase.marmot.mood == :sprinting and chase.tension < 4000)
  }

  expect chase.trail.has_reached(:dead_end)

  tab = open_hike(412)
  reload_into(tab, kept_text(hike, chase: chase))
  expect text(tab, "h2") == "Paused" and text(tab, ".clock") == seconds(chase.ticks)
  expect lace_shown(tab) == holding(chase.lace)
}

test "the browser's keys for a reload aren't taken for R, and the help doesn't end the welcome" {
  set_time_limit(300s)
  tab = open_second_burrow()
  for keys in ["ctrl+r", "meta+r", "ctrl+shift+r"] { tab.press(keys) }
  tab.reload()
  tab.press("h")
  tab.click("Got it")
  expect text(tab, "h2") == "Hike 12, burrow 2 of 5" and is_welcomed(tab)
}

test "of several tabs, the last to play is kept, and each only forgets the hike that it's on" {
  set_time_limit(300s)
  bystander = open_game()
  bystander.resize(400, 600)
  first = open_second_burrow()
  bystander.click("Burrow 4: The Sump")
  bystander.click("Hike")
  choose(bystander, "13")
  hold_space(bystander, 4s)
  bystander.press("r")

  second = open_tab("/")
  second.resize(400, 600)
  expect text(second, "h2") == "Hike 12, burrow 2 of 5" and is_welcomed(second)

  choose(bystander, "14")
  var hike = Hike(14)
  win(bystander, edit hike)
  expect text(first, "h2") == "Hike 12, burrow 2 of 5" and lace_shown(first) == worn()
  first.press("r")
  second.press("r")
  first.reload()
  expect text(first, "h2") == "Hike 14, burrow 2 of 5" and lace_shown(first) == holding(hike.lace)

  first.click("Hike")
  expect opens_as_usual(second)
  expect first.stored(:unsent, "hikes") == `{"hikes":[[12,{"wins":1}],[14,{"wins":1}]]}`
}
