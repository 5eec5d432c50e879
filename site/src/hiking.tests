// Helpers for the page's tests of hikes. Each chase is worked out by the rules alone, and then
// played in the page with the same presses.
import test_tabs { BrowserTab, css, wait }
import ./digging/hikes { burrow_of }
import ./digging/rambler { find_win }
import ./playing { hold_space, open_game, tenths_shown, text }
import ./rules/chase { Chase }
import ./rules/hike { Hike }
import ./rules/lace { Lace }

pub fn open_hike(number: Int, width: Int = 400, height: Int = 600) -> BrowserTab {
  tab = open_game()
  tab.resize(width, height)
  tab.click("Hike")
  choose(tab, "{number}")
  tab
}

pub fn choose(tab: BrowserTab, typed: Str) {
  tab.type("Hike number", typed)
  tab.press_in("Hike number", "enter")
}

// Wins the chase that the page is ready for, and waits for its card.
pub fn win(tab: BrowserTab, edit hike: Hike, button: Str = "Start") {
  chase = Chase(burrow_of(hike.number, hike.wins).tunnels, lace: hike.patched_lace())
  won = find_win(chase, 30) else panic("the stand-in wins the hikes that these tests use")
  tab.click(button)
  for turns in won.turns.chunks_by(is_reeling => is_reeling) {
    if turns[0] { hold_space(tab, 300ms * turns.size) } else { wait(300ms * turns.size) }
  }

  wait(1600ms)
  hike.add_win(won.chase)
  expect tenths_shown(tab) == won.chase.ticks.ceil_div(10)
  expect lace_shown(tab) == holding(hike.lace)
}

pub fn holding(lace: Lace) -> List<Int> { List.filled_by(24, i => lace.holds(i + 1) / 100) }

// What the dashboard says that each stretch holds.
pub fn lace_shown(tab: BrowserTab) -> List<Int> {
  List.filled_by(24, i => {
    label = tab.attribute(css(".lace li:nth-child({i + 1})"), "aria-label") else ""
    label.strip_prefix("Stretch {i + 1} holds ")?.to_int() else panic("a stretch has a label")
  })
}

pub fn is_at_first_card(tab: BrowserTab, number: Int) -> Bool {
  text(tab, "h2") == "Hike {number}, burrow 1 of 5"
    and text(tab, ".clock") == "0.0 s"
    and lace_shown(tab) == List.filled(24, 100)
}
