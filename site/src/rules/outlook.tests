import ./chase { weaken }
import ./samples { trident, tunnel }

// Each piece of advice that's given in a chase, in order.
fn advice_heard(take burrow: List<Tunnel>, is_reeling: Bool) -> List<Advice> {
  var chase = Chase(burrow), heard = List<Advice>()
  while chase.outcome is none and chase.ticks < 9000 {
    if heard.last() != advice(chase) { heard.push(advice(chase)) }
    chase.tick(is_reeling)
  }

  heard
}

test "a player who holds on is warned before the lace snaps" {
  expect advice_heard(trident(), true) == [:fork(:dive), :fork(:bolt), :let_go(1)]
}

test "a weak stretch is named while it's still on the reel" {
  var chase = Chase(trident())
  weaken(edit chase, 3, 20 * point)
  for _ in 0..20 { chase.tick(true) }
  expect chase.limit() == 100 * point and advice(chase) == :weak_stretch_next(3)
}

test "a player who does nothing is warned of the den, and of the end of the lace" {
  expect advice_heard(trident(), false) == [:fork(:dive), :den]
  expect advice_heard([tunnel(0, 0, 0)], false) == [:fork(:dive), :reel_nearly_empty]
}

test "the outlook goes past a junction that has only one way on" {
  expect advice_heard([tunnel(0, 0, 1), tunnel(1, 1, 2, ending: :exit)], false) == [:exit]
}

test "hauling the boot to the entrance is shown to be no use" {
  var chase = Chase(trident())
  for _ in 0..6000 { chase.tick(chase.tension < 7000) }
  expect advice(chase) == :wedged
}

type Points = Int where 15 <= it <= 100
type NearStretch = Int where 1 <= it <= 8

// The player pumps toward each tension in turn, and looks up ten times a second.
test "a player who lets go at each warning never snaps a weak stretch, on the reel or off it" (
  stretch: NearStretch,
  holds: Points,
  aims: [Points; 4],
) {
  var chase = Chase([tunnel(0, 0, 1, length: 2000)])
  weaken(edit chase, stretch, holds * point)
  for look in 0..400 {
    is_reeling = chase.tension < aims[look / 25 % 4] * point and not is_straining(chase)
    for _ in 0..10 { chase.tick(is_reeling) }
  }

  expect chase.outcome is not some(:snapped(_))
}
