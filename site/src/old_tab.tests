// A tab that has fewer wins than the kept hike of the same number.
import test_tabs { open_tab, wait }
import ./hiking { holding, lace_shown, open_hike, win }
import ./keeper { is_welcomed }
import ./patches { picks_shown }
import ./playing { text }
import ./rules/hike { Hike }

with test_tabs

test "a tab shows the win that was made in another, and its pick doesn't take that back" {
  set_time_limit(300s)
  first = open_hike(12)
  var hike = Hike(12)
  win(first, edit hike)
  second = open_tab("/")
  second.resize(400, 600)
  second.set_frame_rate(10)
  expect text(second, "h2") == "Hike 12, burrow 2 of 5"

  is_hidden = each(false, true)
  if is_hidden { second.hide() }
  first.click("Next burrow")
  wait(1s)
  win(first, edit hike)
  if is_hidden { second.show() }
  expect text(second, "h2") == "Hike 12, burrow 3 of 5" and is_welcomed(second)
  expect lace_shown(second) == holding(hike.lace) and picks_shown(second) == hike.picks.sorted()

  second.click("Patch stretch {hike.picks[0]}")
  for tab in [first, second] {
    tab.reload()
    expect text(tab, "h2") == "Hike 12, burrow 3 of 5"
    expect picks_shown(tab) == hike.picks[1..].sorted()
  }
}
