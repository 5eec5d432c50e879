// The helpers that the page's tests of hikes share.
import json
import test_tabs { BrowserTab, css, wait }
import ./digging/hikes { burrow_of }
import ./digging/rambler { Attempt, find_win }
import ./playing { hold_space, open_game, tenths_shown, text }
import ./rules/bookmark { bookmark_for }
import ./rules/chase { Chase }
import ./rules/hike { Hike }
import ./rules/samples { holding }

// The stand-in player decides once in this many ticks.
pub const turn_ticks = 30

// An ending plays for 1.4 s before its card comes.
const time_for_the_card = 1600ms

pub fn open_hike(number: Int, width: Int = 400, height: Int = 600) -> BrowserTab {
  tab = open_game()
  tab.resize(width, height)
  tab.click("Hike")
  choose(tab, "{number}")
  tab
}

pub fn choose(tab: BrowserTab, typed: Str) {
  tab.type("Hike number", typed)
  tab.press_in("Hike number", "enter")
}

// Plays hike 12's first burrow for this long. The one pull wins it at 22.1 s.
pub fn play_first_of_hike_12(tab: BrowserTab, time: Duration) {
  tab.click("Start")
  wait(14.1s)
  hold_space(tab, 600ms)
  wait(time - 14.7s)
}

pub fn win_first_of_hike_12(tab: BrowserTab) {
  play_first_of_hike_12(tab, 22.1s + time_for_the_card)
  expect text(tab, "h2") == "You got your boot back!" and text(tab, ".clock") == "22.1 s"
}

// "Next burrow" is followed by a lull of 0.7 s in which no chase can start, so this waits that out.
pub fn go_to_next_burrow(tab: BrowserTab) {
  tab.click("Next burrow")
  wait(1s)
}

pub fn next_chase(hike: Hike) -> Chase {
  Chase(burrow_of(hike.number, hike.wins).tunnels, lace: hike.patched_lace())
}

// Works out how to win the hike's next chase, by the rules alone.
pub fn next_win(hike: Hike) -> Attempt {
  find_win(next_chase(hike), turn_ticks) else panic("the stand-in wins the hikes that tests use")
}

// Makes the same presses in the page. `before_each` runs ahead of each hold and each wait.
pub fn replay(tab: BrowserTab, attempt: Attempt, before_each: fn()) {
  for turns in attempt.turns.chunks_by(is_reeling => is_reeling) {
    before_each()
    time = 10ms * turn_ticks * turns.size
    if turns[0] { hold_space(tab, time) } else { wait(time) }
  }
}

// Wins the chase that the page is ready for, and waits for its card.
pub fn win(tab: BrowserTab, edit hike: Hike, button: Str = "Start") {
  won = next_win(hike)
  tab.click(button)
  replay(tab, won, () => {})
  wait(time_for_the_card)
  hike.add_win(won.chase)
  expect tenths_shown(tab) == won.chase.ticks.ceil_div(10)
  expect lace_shown(tab) == holding(hike.lace)
}

// The text that the browser keeps for a hike, and for any chase that's under way in it.
pub fn kept_text(hike: Hike, chase: Chase? = none) -> Text {
  json.encode(bookmark_for(hike, chase))
}

// Reloads the page into a hike that's kept as this text.
pub fn reload_into(tab: BrowserTab, kept: Str) {
  tab.store(:unsent, "kept_hike", kept, is_heard: false)
  tab.reload()
}

// What the dashboard says that each stretch holds.
pub fn lace_shown(tab: BrowserTab) -> List<Int> {
  List.filled_by(24, i => {
    label = tab.attribute(css(".lace li:nth-child({i + 1})"), "aria-label") else ""
    label.strip_prefix("Stretch {i + 1} holds ")?.to_int() else panic("a stretch has a label")
  })
}

pub fn picks_shown(tab: BrowserTab) -> List<Int> {
  tab.texts(css(".lace [aria-pressed=true] small")).filter_map(number => number.to_int())
}

pub fn is_welcomed(tab: BrowserTab) -> Bool { text(tab, ".notice .welcome") == "Welcome back" }

pub fn is_at_first_card(tab: BrowserTab, number: Int) -> Bool {
  text(tab, "h2") == "Hike {number}, burrow 1 of 5"
    and text(tab, ".clock") == "0.0 s"
    and lace_shown(tab) == List.filled(24, 100)
}
