import ./samples { trident, tunnel }

fn route(trail: Trail) -> List<Int> { trail.legs.map(leg => leg.tunnel.id) }

test "a marmot that's hauled back past a fork leaves no lace in the way that it first took" {
  burrow = trident()
  var trail = Trail(burrow[0])
  trail.run(50_000)
  expect trail.length == 40_000 and trail.is_at_end()
  trail.enter(burrow[2])
  trail.run(500)
  expect route(trail) == [0, 2] and trail.length == 40_500

  trail.haul(900)
  trail.haul(100)
  expect route(trail) == [0] and trail.length == 39_900

  trail.run(100)
  trail.enter(burrow[1])
  expect route(trail) == [0, 1]
}

test "it can't be hauled back further than the entrance" {
  var trail = Trail(trident()[0])
  trail.run(10)
  trail.haul(50)
  trail.haul(50)
  expect route(trail) == [0] and trail.length == 0
}

test "the lace goes round a loop as often as the marmot did, and touches its rock each time" {
  ring = tunnel(0, 0, 0, length: 300, rocks: [100])
  var trail = Trail(ring)
  trail.run(9_999)
  expect trail.rocks_behind().is_empty()

  trail.run(30_000)
  trail.enter(ring)
  trail.run(15_000)
  expect route(trail) == [0, 0] and trail.length == 45_000
  expect trail.rocks_behind() == [35_000, 5_000]
}
