import ./samples { trident, tunnel }

// Each piece of advice that's given in a chase, in order.
fn advice_heard(take burrow: List<Tunnel>, is_reeling: Bool) -> List<Advice> {
  var chase = Chase(burrow), heard = List<Advice>()
  while chase.outcome is none and chase.ticks < 9000 {
    if heard.last() != advice(chase) { heard.push(advice(chase)) }
    chase.tick(is_reeling)
  }

  heard
}

test "a player who holds on is warned before the lace snaps" {
  expect advice_heard(trident(), true) == [:fork(:dive), :fork(:bolt), :let_go(1)]
}

test "a player who does nothing is warned of the den, and of the end of the lace" {
  expect advice_heard(trident(), false) == [:fork(:dive), :den]
  expect advice_heard([tunnel(0, 0, 0)], false) == [:fork(:dive), :reel_nearly_empty]
}

test "the outlook goes past a junction that has only one way on" {
  expect advice_heard([tunnel(0, 0, 1), tunnel(1, 1, 2, ending: :exit)], false) == [:exit]
}

test "hauling the boot to the entrance is shown to be no use" {
  var chase = Chase(trident())
  for _ in 0..6000 { chase.tick(chase.tension < 7000) }
  expect advice(chase) == :wedged
}
