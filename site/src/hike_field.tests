import test_tabs { BrowserTab, css, role, wait }
import ./digging/hikes { burrow_of }
import ./hiking { choose, is_at_first_card, open_hike, win }
import ./playing { Way, check_painted, hold_space, is_reeling, lift, open_game, put_down, text }
import ./rules/hike { Hike }

with test_tabs

fn is_refused(tab: BrowserTab) -> Bool { tab.is_visible("Type a whole number from 1 to 999.") }

test "a number gives its own tunnels, and the same ones after a reload" {
  set_time_limit(300s)
  tab = open_game()
  for _ in 0..2 {
    tab.resize(1280, 810)
    tab.click("Hike")
    expect is_at_first_card(tab, 1)
    check_painted(tab, burrow_of(1, 0))
    choose(tab, "412")
    expect is_at_first_card(tab, 412)
    check_painted(tab, burrow_of(412, 0))

    // This makes the same presses each time, and checks the clock at the end.
    tab.resize(400, 600)
    var hike = Hike(412)
    win(tab, edit hike)
    tab.reload()
    wait(200ms)
  }
}

test "anything but a whole number from 1 to 999 is refused, and typing sets nothing off" {
  set_time_limit(120s)
  tab = open_hike(412)
  for typed in ["0", "1000", "2.5", "r m h", ""] {
    expect not is_refused(tab)
    choose(tab, typed)
    for key in ["r", "space", "m", "space", "h", "p"] { tab.press_in("Hike number", key) }
    wait(300ms)
    expect is_refused(tab) and is_at_first_card(tab, 412) and not is_reeling(tab)
    expect tab.is_visible("Turn the sound off") and tab.count(role(:dialog)) == 0
    choose(tab, "412")
  }

  choose(tab, "999")
  expect is_at_first_card(tab, 999)
}

test "Start again puts the hike's own number back in the field, and ends a refusal" {
  tab = open_hike(12)
  choose(tab, "1000")
  expect is_refused(tab)
  tab.click("Start again")
  expect is_at_first_card(tab, 12) and tab.value("Hike number") == "12" and not is_refused(tab)
}

test "once a number is entered, Space reels" {
  tab = open_hike(412)
  hold_space(tab, 500ms)
  expect text(tab, ".clock") == "0.5 s"
}

test "a number that's typed and then left counts too" {
  tab = open_hike(412)
  tab.type("Hike number", "77")
  tab.click("Start")
  tab.press("p")
  expect text(tab, ".whereabouts") == "Hike 77, burrow 1 of 5"
}

test "a typed number counts when the chase is started from the reel or the picture" {
  tab = open_game()
  is_touched = each(false, true)
  if is_touched { tab.resize(390, 800) }
  tab.click("Hike")
  tab.type("Hike number", "412")
  target = each("Hold to reel", css("canvas"))
  if is_touched { tab.tap(target) } else { tab.click(target) }
  tab.click("Pause")
  expect text(tab, ".whereabouts") == "Hike 412, burrow 1 of 5"
}

// What's typed in hike 12's field, and the hike that it stands for.
const entries: List<(Text, Int?)> = [
  ("412", 412), (" 007 ", 7), ("12", 12), ("1000", none), ("41 2", none), ("", none),
]

test "however a first chase is started, it's in the field's hike, or it's refused and says why" {
  set_time_limit(300s)
  tab = open_hike(12)
  way = Way.all[each(0..Way.all.size)]
  for (typed, number) in entries {
    tab.press_in("Hold to reel", "r")
    choose(tab, "12")
    tab.type("Hike number", typed)
    if way == :space { tab.focus("Go") }
    put_down(tab, way)
    lift(tab, way)
    wait(200ms)
    if number is some(chosen) {
      tab.click("Pause")
      expect text(tab, ".whereabouts") == "Hike {chosen}, burrow 1 of 5"
    } else {
      expect is_refused(tab) and is_at_first_card(tab, 12) and tab.value("Hike number") == typed
    }
  }
}

test "a folded card's number counts too, and the card comes back to refuse a wrong one" {
  tab = open_hike(12)
  is_wrong = each(false, true)
  tab.type("Hike number", if is_wrong { "1000" } else { "412" })
  tab.tap("See burrow")
  tab.tap("Hold to reel")
  if is_wrong {
    expect is_refused(tab) and is_at_first_card(tab, 12)
  } else {
    tab.click("Pause")
    expect text(tab, ".whereabouts") == "Hike 412, burrow 1 of 5"
  }
}

test "Hike opens the lowest that's unfinished, and the field follows it" {
  tab = open_hike(412)
  tab.store(:unsent, "hikes", `{"hikes":[[1,{"wins":5,"ticks":16500}],[2,{"wins":4}]]}`)
  choose(tab, "x")
  tab.click("Hike")
  expect is_at_first_card(tab, 2) and tab.value("Hike number") == "2" and not is_refused(tab)
  expect text(tab, ".record") == "Best: 4 burrows"
  choose(tab, "1")
  expect text(tab, ".record") == "Best: 5 burrows, in 165.0 s"
}
