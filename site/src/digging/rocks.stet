// Sets the rocks in a burrow whose tunnels are dug.
import random { Rng }
import ../levels/level { Level, Plan }
import ../rules/burrow { Tunnel, pixel }

// These are in pixels. Rocks are over a stretch apart, so no stretch is ever on two.
const spacing = 115
const clear_of_fork = 60
const clear_of_other_way = 95
const clear_of_sign = 155
const clear_of_exit = 130
const clear_of_marmot = 185

// Adds rocks until each of the routes has `fewest`. This is none if that can't be done without
// giving one of them over two more.
pub fn strew(edit rng: Rng, level: Level, routes: [List<Tunnel>], fewest: Int) -> Plan? {
  var sites = level.tunnels.flat_map(tunnel => sites_in(edit rng, level, tunnel))
  rng.shuffle(edit sites)

  var plan = level.plan
  for (id, percent) in sites {
    if not routes.any(route => route.has(level.tunnels[id])) { continue }
    plan.passages[id].rocks.push(percent)
    counts = routes.map(route => route.sum(tunnel => plan.passages[tunnel.id].rocks.size))
    if counts.any(count => count > fewest + 2) { return none }
    if counts.all(count => count >= fewest) { return plan }
  }

  none
}

// Where a tunnel has room for rocks, as its id and a percentage of its length. A sign hangs above
// the rocks in a level way, but would hide one in a steep way.
fn sites_in(edit rng: Rng, level: Level, tunnel: Tunnel) -> List<(Int, Int)> {
  is_steep = level.curves[tunnel.id].heading(100.0, 125.0).y.abs() > 0.3
  is_joined = level.tunnels.count(other => other.to == tunnel.to) > 1
  length = tunnel.length / pixel
  var last = length - (if is_joined { clear_of_other_way } else { clear_of_fork })
  if tunnel.ending == :exit { last = length - clear_of_exit }
  var along = if is_steep { clear_of_sign } else { clear_of_other_way }
  if tunnel.id == 0 { along = clear_of_marmot }

  var sites = List<(Int, Int)>()
  while along <= last {
    along += rng.below(min(last - along, 40) + 1)
    sites.push((tunnel.id, along * 100 / length))
    along += spacing
  }

  sites
}
