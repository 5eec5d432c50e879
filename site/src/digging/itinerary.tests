test "every itinerary has enough forks, and one that needs each urge" (seed: u16) {
  var rng = random.new(seed)
  burrows = draw(edit rng)
  expect burrows.size == 5
  for i, fewest in [1, 2, 2, 3, 3] { expect burrows[i].size >= fewest }

  forks = burrows.flat_map(it => it)
  expect forks.any(fork => fork.onward == :up) and forks.any(fork => fork.onward == :down)
  expect forks.has(Fork { onward: :straight, others: [:up, :down] })
}

test "a burrow isn't fair if diving gets out of it, or if it has a dive after a climb" {
  (dive, climb, loop_below) = (kinds[3], kinds[5], kinds[7])
  expect is_fair([dive, climb]) and is_fair([climb, loop_below])
  expect not is_fair([dive, loop_below]) and not is_fair([climb, dive])
}

test "a plainer fork needs what it did, and is no easier to dive through" {
  fork = kinds[each(0..kinds.size)]
  expect fork.plainer().need() == fork.need()
  expect is_fair([fork.plainer()]) or not is_fair([fork])
}
