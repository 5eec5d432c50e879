import ./samples { downhill, trident, tunnel, uphill }

fn chosen_id(burrow: [Tunnel], tension: Int, strength: Int) -> Int? {
  choose(burrow, burrow[0], tension, strength)?.id
}

test "a tight lace sends it straight on, however much strength it has" {
  expect chosen_id(trident(), each(3000, 9000), each(0, 3999, 4000, 10000)) == 2
}

test "on a slack lace it dives while it's fresh, and climbs once it's winded" {
  tension = each(0, 2999)
  expect chosen_id(trident(), tension, 4000) == 3
  expect chosen_id(trident(), tension, 3999) == 1
}

test "which way is away from the pull depends on how it came to the fork" {
  var burrow = trident()
  burrow[0].arriving = uphill
  expect chosen_id(burrow, 5000, 10000) == 1
  burrow[0].arriving = downhill
  expect chosen_id(burrow, 5000, 10000) == 3
}

test "it takes the only way on, and none at a dead end" {
  (tension, strength) = (each(0, 5000), each(0, 10000))
  expect chosen_id([tunnel(0, 0, 1), tunnel(1, 1, 2, heading: uphill)], tension, strength) == 1
  expect chosen_id([tunnel(0, 0, 1), tunnel(1, 5, 6)], tension, strength) is none
}
