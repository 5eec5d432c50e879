// A stand-in for a player, which shows that each burrow can be won at a human pace.
import ../rules/burrow { Tunnel }
import ../rules/chase { Chase }
import ../rules/fork { Urge, way_for }

// It only changes its mind five times a second.
pub const reaction_ticks = 20

// `route` has the ids of the tunnels that it wants the marmot to take.
pub fn play(take burrow: List<Tunnel>, route: [Int]) -> Chase {
  var chase = Chase(burrow)
  while chase.outcome is none and chase.ticks < 12_000 {
    is_reeling = wants_to_reel(chase, route)
    for _ in 0..reaction_ticks { chase.tick(is_reeling) }
  }

  chase
}

pub fn wants_to_reel(chase: Chase, route: [Int]) -> Bool {
  (urges, distance) = next_turn(chase, route) else return false
  is_running = chase.marmot.mood == :sprinting
  if urges.has(:dive) { return false }
  if urges.has(:bolt) {
    return chase.marmot.mood != :resting and distance < 6000 and chase.tension < 5000
  }

  is_tired_enough = chase.marmot.strength < (if distance < 3000 { 3000 } else { 1500 })
  is_running and not is_tired_enough and chase.tension < min(5500, chase.limit() - 2000)
}

// The urges that would take the next fork the right way, and how far off that fork is.
fn next_turn(chase: Chase, route: [Int]) -> (List<Urge>, Int)? {
  var distance = chase.trail.tip().end() - chase.trail.length
  for step in chase.trail.legs.size..route.size {
    came_by = chase.burrow[route[step - 1]]
    urges = Urge.all.filter(urge => way_for(urge, chase.burrow, came_by)?.id == route[step])
    if urges.size < Urge.all.size { return (urges, distance) }
    distance += chase.burrow[route[step]].length
  }

  none
}
