import ./samples { trident, tunnel }

fn play(edit chase: Chase, ticks: Int, is_reeling: Bool) {
  for _ in 0..ticks { chase.tick(is_reeling) }
}

// Pumps the reel to keep near a tension while the marmot sprints, until it leaves the first tunnel.
fn pump_to_fork(edit chase: Chase, tension: Int) {
  while chase.trail.legs.size == 1 and chase.outcome is none {
    chase.tick(chase.marmot.mood == :sprinting and chase.tension < tension)
  }
}

// Wears one stretch down until it holds no more than this, wherever it is.
pub fn weaken(edit chase: Chase, stretch: Stretch, holds: Int) {
  chase.lace.fray([(stretch - 1) * 100 * pixel], max(chase.lace.holds(stretch) - holds, 0))
}

pub fn set_clock(edit chase: Chase, ticks: Int) { chase.ticks = ticks }

fn route(chase: Chase) -> List<Int> { chase.trail.legs.map(leg => leg.tunnel.id) }

test "left alone, it dives to its den" {
  var chase = Chase(trident())
  play(edit chase, 2000, false)
  expect route(chase) == [0, 3] and chase.outcome == some(:reached_den)
}

test "holding on against a fresh marmot snaps even a new lace" {
  var chase = Chase(trident())
  play(edit chase, 500, true)
  expect chase.outcome == some(:snapped(1)) and chase.tension > 10_000
}

test "it sits in a dead end until it's hauled out, and then chooses again" {
  var chase = Chase(trident())
  pump_to_fork(edit chase, 4000)
  play(edit chase, 3000, false)
  expect route(chase) == [0, 2]
    and chase.trail.has_reached(:dead_end)
    and chase.marmot.mood == :resting

  // This hauls it far enough for the lace to go slack before it's at the fork again.
  for _ in 0..6000 {
    if chase.trail.length < 30_000 { break }
    chase.tick(chase.tension < 9000)
  }

  expect route(chase) == [0] and chase.marmot.strength < 2000

  play(edit chase, 2000, false)
  expect route(chase) == [0, 1] and chase.is_won()
}

test "the boot can't be hauled out by the entrance" {
  var chase = Chase(trident())
  for _ in 0..6000 { chase.tick(chase.tension < 9500) }
  expect chase.outcome is none and chase.trail.length == head_start
}

test "a marmot that runs in circles takes all of the lace" {
  var chase = Chase([tunnel(0, 0, 0)])
  play(edit chase, 10_000, false)
  expect chase.outcome == some(:out_of_lace) and chase.trail.legs.size == 12
}

test "a rock frays the stretches that slid over it, and far more if they were tight" {
  // The rock starts 30 pixels behind the boot, and is 300 behind when the marmot gets to the fork.
  var tight = Chase(trident(rocks: [100])), slack = Chase(trident(rocks: [100]))
  pump_to_fork(edit tight, 5000)
  pump_to_fork(edit slack, 0)
  expect tight.lace.wear_on(2) > 1000 and tight.lace.wear_on(5) == 0
  expect 0 < slack.lace.wear_on(2) < 200
}

test "a frayed stretch snaps under a load that a new one would hold" {
  var chase = Chase([tunnel(0, 0, 1, length: 2000, rocks: [10, 12, 14])])
  for _ in 0..3000 { chase.tick(chase.tension < 7000) }
  expect chase.outcome == some(:snapped(2)) and chase.tension < 7100
}

// The button is held or left for up to two and a half seconds at a time.
test "the marmot never jumps, and a slack lace never hauls it back" (turns: List<u8>) {
  var chase = Chase(trident(rocks: [150, 300]))
  for turn, ticks in turns {
    for _ in 0..ticks {
      (length, tension) = (chase.trail.length, chase.tension)
      chase.tick(turn % 2 == 0)
      expect (chase.trail.length - length).abs() <= 130
      expect chase.trail.length >= head_start
      if tension == 0 and turn % 2 == 1 { expect chase.trail.length >= length }
    }
  }
}

test "it's hauled back through tunnel after tunnel, and never jumps on the way" {
  var chase = Chase(List.filled_by(6, id => tunnel(id, id, id + 1, length: 150)))
  while chase.trail.legs.size < 6 { chase.tick(false) }

  var tips: List<Int> = [5]
  for _ in 0..6000 {
    length = chase.trail.length
    chase.tick(chase.tension < 9500)
    expect -130 <= chase.trail.length - length <= 105
    if tips.last() != route(chase).last() { tips.push(chase.trail.tip().tunnel.id) }
  }

  expect tips == [5, 4, 3, 2, 1, 0]
  expect chase.outcome is none and chase.trail.length == head_start
}

test "a second on a rock at a full sprint costs a slack stretch 1 point, and 10 at a tension of 50" {
  sprinter = Marmot { mood: :sprinting }
  expect 100 * wear_from(100, sprinter, 0) == 1 * point
  expect 100 * wear_from(100, sprinter, 50 * point) == 10 * point
}

// The marmot is at the back of a dead end, 300 pixels in, and the lace is slack.
fn cornered(strength: Int, beyond: Size = 0) -> Chase {
  dead_end = tunnel(0, 0, 1, length: 300, ending: :dead_end)
  var chase = Chase([Tunnel { ..dead_end, length: dead_end.length + beyond }])
  while not chase.trail.is_at_end() { chase.tick(false) }
  chase.marmot.strength = strength
  chase
}

test "it's stuck once a stretch that's out holds less than 30, and not for one on the reel" {
  var chase = cornered(100 * point)
  (stretch, holds, is_over) = each((1, 2999, true), (3, 0, true), (3, 3000, false), (4, 0, false))
  weaken(edit chase, stretch, holds)
  chase.tick(false)
  expect chase.outcome == if is_over { some(:stuck) } else { none }
}

test "a weak lace plays on while it can move a tired marmot, and is stuck the moment that it can't" {
  var chase = cornered(0)
  weaken(edit chase, 2, 25 * point)

  // It pulls 25 at a strength of 30, and gets back 0.07 in each tick.
  play(edit chase, 428, false)
  expect chase.outcome is none
  chase.tick(false)
  expect chase.outcome == some(:stuck)
}

test "a snap in the tick that it gets stuck is still a snap" {
  var chase = cornered(100 * point)
  weaken(edit chase, 2, 50)
  chase.tick(true)
  expect chase.outcome == some(:snapped(2))
}

test "it isn't stuck for a weak stretch that a jerk brings back onto the reel" {
  var chase = cornered(100 * point, beyond: 1)
  while chase.tension < 1990 { chase.tick(true) }
  chase.marmot.strength = 0
  weaken(edit chase, 4, chase.tension)
  expect not is_stuck(chase.trail, chase.lace, chase.marmot)
  play(edit chase, 100, true)
  expect chase.outcome is none and chase.trail.length < 29_000
}
