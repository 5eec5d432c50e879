import ../levels/angler { moments, routes }
import ../levels/level { tunnel_radius }
import ../levels/plans { front_porch, plans }
import ./ruler { furthest, gap, traveled }

// A tight lace is drawn in steps of 5 pixels, which can shave up to half of that from a corner.
const tight_leeway = 2.5

// A slack one droops, but all 4 pixels of its width have to stay between the walls.
const slack_leeway = tunnel_radius - 2.0

fn laid(level: Level, chase: Chase) -> List<Strand> {
  lay_out(level, chase, whole(chase, Vector {}))
}

// Stretch 1 is the first hundred pixels of the route behind the boot, stretch 2 the next, and so
// on.
pub fn check_lace(level: Level, chase: Chase) {
  strands = laid(level, chase).reversed()
  expect strands.size == min(chase.trail.length.ceil_div(10_000), 24)
  leeway = if chase.tension >= 3000 { tight_leeway } else { slack_leeway }
  for i, strand in strands {
    expect strand.stretch == i + 1
    own = traveled(level, chase, 100.0 * F64(i), 100.0 * F64(i + 1))
    expect furthest(strand.points, own) <= leeway and furthest(own, strand.points) <= leeway

    // The lace has no gaps.
    if i > 0 {
      expect (strand.points[0] - end_of(strands[i - 1])).length() < 0.001
    }

    // A whole stretch has a tag, and a tag is on the lace, well away from the stretch's ends.
    if (i + 1) * 10_000 <= chase.trail.length { expect strand.tag is not none }
    if strand.tag is some(tag) {
      expect gap(tag, strand.points) < 0.001
      expect gap(tag, traveled(level, chase, 100.0 * F64(i) + 35.0, 100.0 * F64(i) + 50.0))
        <= leeway
    }
  }

  // It's tied to the boot, and comes out of the entrance unless it has run off the reel.
  expect gap(strands[0].points[0], traveled(level, chase, 0.0, 0.1)) < 0.1
  if chase.trail.length <= 240_000 {
    expect (end_of(strands[strands.size - 1]) - level.entrance()).length() < 0.001
    expect strands.filter(it => it.is_at_entrance).map(it => Int(it.stretch)) == [strands.size]
  }
}

fn end_of(strand: Strand) -> Vector { strand.points[strand.points.size - 1] }

test "each stretch lies along its own part of the tunnels traveled, all through every burrow" {
  set_time_limit(120s)
  number = each(0..plans.size)
  level = Level(plans[number])
  for chase in moments(level.tunnels, each(routes[number], [])) { check_lace(level, chase) }
}

// The stand-in player starts the chase, and then the button is held or left at random.
test "the lace keeps to the tunnels whatever the player does" (
  burrow: u8,
  start: u8,
  turns: List<u8>,
) {
  set_time_limit(120s)
  number = burrow % plans.size
  level = Level(plans[number])
  starts = moments(level.tunnels, routes[number])
  var chase = copy starts[start % starts.size]
  for turn, ticks in turns {
    for _ in 0..ticks { chase.tick(turn % 2 == 0) }
  }

  check_lace(level, chase)
}

test "a lace that's hauled out of a wrong turn comes out of that tunnel too" {
  level = Level(front_porch)
  var chase = Chase(level.tunnels)
  while not chase.trail.has_reached(:dead_end) { chase.tick(false) }
  dead_end = level.curves[2].points[8..]
  expect laid(level, chase).any(strand => strand.points.any(point => gap(point, dead_end) < 5.0))

  while chase.trail.legs.size > 1 and chase.outcome is none {
    for _ in 0..10 { chase.tick(chase.tension < 7000) }
    check_lace(level, chase)
  }

  expect laid(level, chase).all(strand => strand.points.all(point => gap(point, dead_end) > 20.0))
}

test "the stretch that wears is the one that's drawn on the rock" {
  // The first burrow's only rock is here. The page's tests find it on the canvas.
  rock = xy(323.5, 368.2)
  level = Level(front_porch)
  var chase = Chase(level.tunnels), worn = Set<Int>()
  while not chase.trail.has_reached(:dead_end) {
    before = copy chase.lace
    chase.tick(false)
    for strand in laid(level, chase) {
      if chase.lace.wear_on(strand.stretch) == before.wear_on(strand.stretch) { continue }
      expect gap(rock, strand.points) < 1.0
      worn.add(strand.stretch)
    }
  }

  expect worn == Set.of([1, 2, 3, 4, 5])
}

test "a piece of lace that has snapped or is being reeled home keeps to the tunnels too" {
  number = each(0..plans.size)
  level = Level(plans[number])
  chase = moments(level.tunnels, routes[number]).last() else panic("a chase has an end")
  (from, to, pulled_in) = each((0.0, 297.0, 0.0), (297.0, 2400.0, 55.0), (0.0, 2400.0, 430.0))
  slackness = each(0.1, 1.0)
  strands = lay_out(level, chase, Piece { from, to, pulled_in, slackness }).reversed()
  for strand in strands {
    near = max(100.0 * F64(strand.stretch - 1), from)
    own = traveled(level, chase, pulled_in + near, pulled_in + min(100.0 * F64(strand.stretch), to))
    expect max(furthest(strand.points, own), furthest(own, strand.points)) <= slack_leeway
  }

  last = min(to, pixels(chase.trail.length) - pulled_in) / 100.0
  expect strands[0].stretch == (if from == 0.0 { 1 } else { 3 })
  expect F64(strands[strands.size - 1].stretch) == last.ceil()
}
