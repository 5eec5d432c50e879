import ./chase { Chase }
import ./samples { tunnel }

// A win that took this long.
fn win_in(seconds: Int) -> Chase {
  var won = Chase([tunnel(0, 0, 1, length: 131, ending: :exit)])
  while won.outcome is none { won.tick(false) }
  chase.set_clock(edit won, seconds * 100)
  won
}

fn hiked(number: HikeNumber, times: [Int]) -> Hike {
  var hike = Hike(number)
  for seconds in times { hike.add_win(win_in(seconds)) }
  hike
}

test "a finished hike's time is the total of its chases, and only a better one replaces it" {
  var logbook = Logbook {}
  logbook.add(hiked(1, [20, 30, 30, 40, 45]))
  expect logbook.entry(1) == Entry { wins: 5, ticks: 16_500 }
  logbook.add(hiked(1, [20]))
  logbook.add(hiked(1, [20, 30, 30, 40, 50]))
  expect logbook.entry(1) == Entry { wins: 5, ticks: 16_500 }
  logbook.add(hiked(1, [20, 30, 30, 40, 44]))
  expect logbook.entry(1) == Entry { wins: 5, ticks: 16_400 }
}

test "an unfinished hike keeps its most wins, and has no time" {
  var logbook = Logbook {}
  logbook.add(hiked(12, [20, 30]))
  logbook.add(hiked(12, [20]))
  expect logbook.entry(12) == Entry { wins: 2 } and logbook.entry(11) == Entry {}
  expect json.encode(logbook) == `{"hikes":[[12,{"wins":2}]]}`
}

test "the lowest unfinished hike is offered, or 1 if there's none" {
  var logbook = Logbook {}
  expect logbook.lowest_unfinished() == 1
  for number in [1, 3] { logbook.add(hiked(number, [9; 5])) }
  logbook.add(hiked(2, [9; 4]))
  expect logbook.lowest_unfinished() == 2

  for number in 1..=998 { logbook.hikes[number] = Entry { wins: 5, ticks: 9000 } }
  expect logbook.lowest_unfinished() == 999
  logbook.add(hiked(999, [9; 5]))
  expect logbook.lowest_unfinished() == 1
}
