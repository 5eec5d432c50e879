import ../levels/plans
import ../picture/earth
import ../picture/inset
import ./survey

pub fn burrows_of(number: HikeNumber) -> List<Level> {
  List.filled_by(5, index => burrow_of(number, index))
}

test "all 999 hikes are well dug" {
  set_time_limit(20m)
  levels = burrows_of(each(1..1000))
  for index, level in levels {
    survey.check_ways_out(level.tunnels, index)
    survey.check_tunnels_are_apart(level)

    // These hold of the seven too.
    survey.check_signs(level)
    plans.check_dead_ends(level.tunnels)
    plans.check_steering(level.tunnels)
    plans.check_forks_are_plain(level.tunnels)
    plans.check_depths(level)
    earth.check_words_are_clear(level)
    inset.check_room_for_map(level.plan)
  }

  expect Set.of(levels.flat_map(level => survey.needs(level.tunnels))).size == 3
}

test "the burrows differ in their shapes, in how they branch and in what their forks need" {
  levels = List.filled_by(20, i => i + 1).flat_map(number => burrows_of(number))
  expect Set.of(levels.map(level => level.plan.passages[0].through)).size == 100
  expect Set.of(levels.map(level => survey.needs(level.tunnels))).size >= 12
  branchings = levels.map(level => {
    level.tunnels.map(tunnel => (tunnel.ways_on(level.tunnels).size, tunnel.ending))
  })

  expect Set.of(branchings).size >= 30
  expect 20 < levels.count(level => level.entrance().x > 640.0) < 50
}

// Friends compare hikes, and records are kept by number. So a change to the digging that fails this
// test has changed what they mean.
test "a number always gives the same five burrows" {
  set_time_limit(20m)
  var fingerprint = 0
  for number in 1..=999 {
    for level in burrows_of(number) {
      for figure in figures_of(level) {
        fingerprint = (fingerprint * 31 + figure).floor_mod(1_000_000_007)
      }
    }
  }

  expect fingerprint == 96_192_583
}

test "a number always gives the same scenery" {
  expect burrows_of(12).map(level => level.plan.scenery) == [82, 83, 84, 85, 86]
  expect [1, 9, 10, 99, 100, 999].map(number => burrow_of(number, 0).plan.scenery)
    == [26, 66, 72, 517, 523, 5018]
}

fn figures_of(level: Level) -> List<Int> {
  var figures = List<Int>()
  for tunnel in level.tunnels {
    for (x, y) in level.plan.passages[tunnel.id].through { figures.extend([x, y]) }
    for rock in tunnel.rocks { figures.push(rock) }
    figures.extend([Int(tunnel.length), tunnel.leaving.down, Int(tunnel.ending)])
  }

  figures
}
