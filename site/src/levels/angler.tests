// A stand-in for a player, which shows that each burrow can be won at a human pace.
import ../rules/burrow { Tunnel }
import ../rules/chase { Chase }
import ../rules/fork { Urge, way_for, winded_below }
import ../rules/marmot { full_strength }

// A way out of each burrow.
pub const routes: List<List<Int>> = [
  [0, 1, 3],
  [0, 1],
  [0, 2, 4],
  [0, 1, 4, 5],
  [0, 2, 3, 4, 6],
  [0, 1, 4, 5],
  [0, 1, 4, 7, 8, 11],
]

// `route` has the ids of the tunnels that it wants the marmot to take. It only changes its mind
// once in every `reaction_ticks`.
pub fn play(take burrow: List<Tunnel>, route: [Int], reaction_ticks: Int) -> Chase {
  play_on(Chase(burrow), route, reaction_ticks)
}

pub fn play_on(take chase: Chase, route: [Int], reaction_ticks: Int) -> Chase {
  while chase.outcome is none and chase.ticks < 12_000 {
    is_reeling = wants_to_reel(chase, route)
    for _ in 0..reaction_ticks { chase.tick(is_reeling) }
  }

  chase
}

// The chase as it stands every half second, up to its end. With an empty route, nobody reels.
pub fn moments(take burrow: List<Tunnel>, route: [Int]) -> List<Chase> {
  var chase = Chase(burrow), seen = List<Chase>()
  while chase.outcome is none and chase.ticks < 6000 {
    if chase.ticks % 50 == 0 { seen.push(chase) }
    is_reeling = not route.is_empty() and wants_to_reel(chase, route)
    for _ in 0..10 { chase.tick(is_reeling) }
  }

  seen.push(chase)
  seen
}

// A fork on the route: the urges that would take it the right way, and how far off it is.
data Turn { urges: List<Urge>, distance: Int }

pub fn wants_to_reel(chase: Chase, route: [Int]) -> Bool {
  is_astray = not route.has(chase.trail.tip().tunnel.id)
  if is_astray { return chase.tension < chase.limit() - 1500 }

  turns = turns_ahead(chase, route)
  next = turns.first() else return false
  if next.urges.has(:bolt) and next.distance < 6000 {
    is_urgent = chase.marmot.mood != :resting or next.distance < 2000
    return is_urgent and chase.tension < 4200
  }

  // The lace takes a while to go slack, so it lets go well short of a fork that needs that.
  is_ready = next.urges.has(:dive) or chase.marmot.strength < winded_below
  if is_ready and next.distance < 6000 { return false }
  chase.marmot.mood == :sprinting
    and chase.marmot.strength > strength_to_leave(turns)
    and chase.tension < min(7000, chase.limit() - 2000)
}

// It tires the marmot well ahead of a climb, but leaves it enough for any dive that comes first.
fn strength_to_leave(turns: [Turn]) -> Int {
  climb = turns.first_where(turn => turn.urges == [:climb]) else return full_strength
  if turns.any(turn => turn.urges == [:dive] and turn.distance < climb.distance) { return 5500 }
  if climb.distance < 15_000 { 3500 } else { 1000 }
}

fn turns_ahead(chase: Chase, route: [Int]) -> List<Turn> {
  var turns = List<Turn>(), distance = chase.trail.tip().end() - chase.trail.length
  for step in chase.trail.legs.size..route.size {
    came_by = chase.burrow[route[step - 1]]
    urges = Urge.all.filter(urge => way_for(urge, chase.burrow, came_by)?.id == route[step])
    if urges.size < Urge.all.size { turns.push(Turn { urges, distance }) }
    distance += chase.burrow[route[step]].length
  }

  turns
}
