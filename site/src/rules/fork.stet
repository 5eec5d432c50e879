// How the marmot picks a tunnel at a fork.
import ./burrow { Tunnel, point }

// The lace is tight from this tension up, and the marmot is winded below this strength.
pub const tight_from = 30 * point
pub const winded_below = 40 * point

// The marmot bolts away from a tight lace. On a slack one it dives while it's fresh, and climbs for
// air once it's winded.
pub type Urge = bolt | dive | climb

pub fn urge_from(tension: Int, strength: Int) -> Urge {
  if tension >= tight_from { return :bolt }
  if strength < winded_below { :climb } else { :dive }
}

// The lace pulls back along the tunnel that the marmot came by. So the more nearly a way carries
// straight on from that tunnel, the further it turns from the pull.
pub fn away_from_pull(came_by: Tunnel, way: Tunnel) -> Int {
  came_by.arriving.right * way.leaving.right + came_by.arriving.down * way.leaving.down
}

fn appeal(urge: Urge, came_by: Tunnel, way: Tunnel) -> Int {
  match urge {
    :bolt => away_from_pull(came_by, way)
    :dive => way.leaving.down
    :climb => -way.leaving.down
  }
}

// The way that an urge leads from the end of `came_by`, or none if there's no way on.
pub fn way_for(urge: Urge, burrow: [Tunnel], came_by: Tunnel) -> Tunnel? {
  came_by.ways_on(burrow).max_by(way => appeal(urge, came_by, way))
}

pub fn choose(burrow: [Tunnel], came_by: Tunnel, tension: Int, strength: Int) -> Tunnel? {
  // The marmot takes a way on whenever there is one, and never jumps to another part of the burrow.
  claim (result is none) == (every way in burrow { way.from != came_by.to })
  claim if result is some(chosen) { burrow.has(chosen) and chosen.from == came_by.to }

  // No other way suits it better. This shares no helper or threshold with the code.
  claim if result is some(chosen) {
    every other in burrow.filter(way => way.from == came_by.to) {
      if tension >= 30 * point {
        toward_pull(came_by, chosen) <= toward_pull(came_by, other)
      } else if strength >= 40 * point {
        chosen.leaving.down >= other.leaving.down
      } else {
        chosen.leaving.down <= other.leaving.down
      }
    }
  }

  way_for(urge_from(tension, strength), burrow, came_by)
}

// How much of a way's direction lies along the pull, which points back along `came_by`.
spec fn toward_pull(came_by: Tunnel, way: Tunnel) -> Int {
  (pull_right, pull_down) = (-came_by.arriving.right, -came_by.arriving.down)
  pull_right * way.leaving.right + pull_down * way.leaving.down
}
