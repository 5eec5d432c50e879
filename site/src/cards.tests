import test_tabs { becomes_true, css, wait }
import ./levels/angler
import ./levels/level { Level }
import ./levels/plans { sump }
import ./playing { color, hold_space, is_occupied, open_game, tension, text, win_first_burrow }
import ./rules/chase { Chase }

with test_tabs

test "a tight lace at both forks wins the first burrow, and leads on to the second" {
  set_time_limit(120s)
  tab = open_game()
  expect text(tab, "h2") == "1. The Front Porch"
  win_first_burrow(tab)
  expect text(tab, "h2") == "You got your boot back!"
  expect text(tab, ".notice p").starts_with("The marmot gave it up after {text(tab, ".clock")}.")

  // The marmot is standing in the exit, and the lace has been reeled home.
  expect color(tab, 1112.0, 145.0).r == 0xc9
  expect not is_occupied(tab, 730.0, 372.0)

  tab.press("enter")
  expect text(tab, "h2") == "2. Short of Breath" and text(tab, ".clock") == "0.0 s"
}

test "holding on snaps the lace, and a player who's still pumping doesn't skip the news" {
  tab = open_game()
  tab.key_down("space")
  wait(5s)
  tab.key_repeat("space")
  tab.key_up("space")
  tab.press("space")
  expect text(tab, "h2") == "Snap!"
  expect text(tab, ".notice p").starts_with("Stretch 1 could hold 100, and the tension went past")

  tab.click("Try again")
  wait(1s)
  expect text(tab, "h2") == "1. The Front Porch" and tension(tab) == 0
}

test "a marmot that's left alone in the second burrow gets home" {
  set_time_limit(120s)
  tab = open_game()
  tab.click("Burrow 2: Short of Breath")
  tab.click("Start")
  expect becomes_true(25s, () => tab.is_visible("Try again"))
  expect text(tab, "h2") == "Your boot is now a pillow"
}

test "choosing a burrow drops the chase that's going on, and any card that it had coming" {
  tab = open_game()
  hold_space(tab, each(1s, 2500ms))
  tab.click("Burrow 3: Three Ways")
  wait(2s)
  expect text(tab, "h2") == "3. Three Ways" and text(tab, ".clock") == "0.0 s"
  tab.click("Start")
  wait(2100ms)
  expect text(tab, ".clock") == "2.1 s" and tension(tab) == 0
}

test "a marmot that's left to go round the Roundabout takes all 24 stretches" {
  set_time_limit(120s)
  tab = open_game()
  tab.resize(400, 500)
  tab.click("Burrow 6: The Roundabout")
  tab.click("Start")
  wait(38s)
  expect text(tab, "h2") == "Out of lace" and tab.count(css("li.out")) == 24
}

fn can_hold_on(take chase: Chase) -> Bool {
  for _ in 0..10 { chase.tick(true) }
  chase.tension < chase.limit() - 50
}

// Sends the marmot into The Sump's dead end, and then hauls it 200 pixels and lets it run back
// until the lace holds less than 29. Gives how long to hold the reel or leave it, in turn.
fn turns_that_fray_the_lace() -> List<(Bool, Duration)> {
  var chase = Chase(Level(sump).tunnels), was_cornered = false
  var turns: List<(Bool, Duration)> = [(false, 0ms)]
  while chase.outcome is none and chase.limit() >= 2900 {
    was_cornered = was_cornered or chase.trail.has_reached(:dead_end)
    is_reeling = if was_cornered {
      chase.trail.tip().end() - chase.trail.length < 20_000 and can_hold_on(chase)
    } else {
      angler.wants_to_reel(chase, [0, 1, 3])
    }

    for _ in 0..10 { chase.tick(is_reeling) }
    if turns[turns.size - 1].0 != is_reeling { turns.push((is_reeling, 0ms)) }
    turns[turns.size - 1].1 += 100ms
  }

  turns
}

test "a lace that's frayed too far in The Sump's dead end loses the chase, and records nothing" {
  set_time_limit(300s)
  tab = open_game()
  tab.resize(400, 500)
  records = `{"burrows":{"The Sump":{"stars":2,"ticks":9000}}}`
  tab.store(:unsent, "records", records)
  tab.click("Burrow 4: The Sump")
  tab.click("Start")
  for (is_reeling, time) in turns_that_fray_the_lace() {
    if is_reeling { hold_space(tab, time) } else { wait(time) }
  }

  expect becomes_true(20s, () => tab.is_visible("Stuck for good"))
  expect text(tab, ".notice p") == "The lace is too frayed to haul the marmot out."
  clock = text(tab, ".clock")
  wait(1s)
  expect text(tab, ".clock") == clock and tab.stored(:unsent, "records") == records
  expect tab.attribute("Burrow 4: The Sump", "aria-description") == "2 of 3 stars"

  tab.click("Try again")
  expect text(tab, "h2") == "4. The Sump" and text(tab, ".clock") == "0.0 s"
  expect tab.count(css("li[aria-label$='holds 100']")) == 24
}
