// What lies ahead of the marmot, which is what the signs and the advice are about.
import ./burrow { Tunnel, point }
import ./chase { Chase, head_start }
import ./fork { Urge, choose, way_for }
import ./lace { Stretch, is_out, lace_length, stretch_length }

const close_call = 15 * point

pub type Advice = let_go(Stretch) | wedged | reel_nearly_empty | dead_end | den | exit | fork(Urge)

spec fn Advice.is_warning(self) -> Bool { self is :let_go(_) }

// The first tunnel from the marmot's own that ends at a fork, or that has no way on.
pub fn last_without_choice(chase: Chase) -> Tunnel {
  var tunnel = chase.trail.tip().tunnel

  // The count keeps a ring of tunnels that has no fork from going on forever.
  for _ in 0..chase.burrow.size {
    [only] = tunnel.ways_on(chase.burrow) else break
    tunnel = only
  }

  tunnel
}

pub fn is_straining(chase: Chase) -> Bool {
  chase.tension > 0 and chase.tension > chase.limit() - close_call
}

// The one thing that the player most needs to know.
pub fn advice(chase: Chase) -> Advice {
  // Nothing crowds out the warning that a stretch is within 15 points of snapping, and it's never a
  // false alarm.
  claim (result is :let_go(_)) == (chase.tension > 0 and chase.tension > chase.limit() - 15 * point)
  claim if result is :let_go(stretch) {
    is_out(stretch, chase.trail.length) and chase.lace.holds(stretch) == chase.limit()
  }

  // What it foretells at a fork is what the marmot would do there now.
  spec ahead = last_without_choice(chase)
  claim if result is :fork(urge) {
    way_for(urge, chase.burrow, ahead)
      == choose(chase.burrow, ahead, chase.tension, chase.marmot.strength)
  }

  // It only calls an exit the way out, and never tells the player to haul the marmot from one.
  claim if result is :exit { ahead.ending == :exit }
  claim if result is :den | :dead_end { ahead.ending is :den | :dead_end }

  if is_straining(chase) { return :let_go(chase.weakest()) }
  if chase.trail.length == head_start and chase.marmot.pace(chase.tension) < 0 { return :wedged }
  if chase.trail.length > lace_length - 2 * stretch_length { return :reel_nearly_empty }
  match last_without_choice(chase).ending {
    :dead_end => :dead_end
    :den => :den
    :exit => :exit
    :junction => :fork(chase.urge())
  }
}

// No snap comes out of the blue. Whichever stretch goes, the advice was already a warning, unless
// the lace had no tension or the rocks took over 10 points from the stretch in that one tick.
pub proof fn warns_before_a_snap(chase: Chase, is_reeling: Bool) {
  require chase.outcome is none, chase.tension > 0
  claim if after_tick(chase, is_reeling) is some(next) and next.outcome is some(:snapped(stretch)) {
    advice(chase).is_warning() or next.lace.holds(stretch) < chase.lace.holds(stretch) - 10 * point
  }
}

// A claim can only call `tick` through an ordinary function whose result is optional.
fn after_tick(chase: Chase, is_reeling: Bool) -> Chase? {
  var next = chase
  next.tick(is_reeling)
  next
}
