// What lies ahead of the marmot, which is what the signs and the advice are about.
import ./burrow { Tunnel, pixel, point }
import ./chase { Chase, head_start }
import ./fork { Urge, choose, tight_from, way_for }
import ./lace { Stretch, is_out, lace_length, stretch_count, stretch_length }

const close_call = 15 * point

pub type Advice =
  | let_go(Stretch)
  | weak_stretch_next(Stretch)
  | stuck
  | wedged
  | reel_nearly_empty
  | dead_end
  | den
  | exit
  | fork(Urge)

spec fn Advice.is_warning(self) -> Bool { self is :let_go(_) | :weak_stretch_next(_) }

// The first tunnel from the marmot's own that ends at a fork, or that has no way on.
pub fn last_without_choice(chase: Chase) -> Tunnel {
  var tunnel = chase.trail.tip().tunnel

  // The count keeps a ring of tunnels that has no fork from going on forever.
  for _ in 0..chase.burrow.size {
    [only] = tunnel.ways_on(chase.burrow) else break
    tunnel = only
  }

  tunnel
}

// The stretch that the player has to let go for. A lace takes a while to go slack, so that counts
// the next one to leave the reel, unless the marmot is resting and can't take it out.
pub fn stretch_at_risk(chase: Chase) -> Stretch? {
  if chase.tension == 0 { return none }
  if chase.tension > chase.limit() - close_call { return chase.weakest() }
  if chase.marmot.mood == :resting { return none }
  next = chase.lace.weakest(chase.trail.length + stretch_length)
  if chase.tension > chase.lace.holds(next) - close_call { next } else { none }
}

pub fn is_straining(chase: Chase) -> Bool { stretch_at_risk(chase) is not none }

// A cornered marmot sits tight, and the lace is too frayed either to move it or to tire it.
fn is_stuck(chase: Chase) -> Bool {
  chase.trail.has_reached(:dead_end)
    and chase.limit() <= chase.marmot.pull()
    and chase.limit() < tight_from
}

// The one thing that the player most needs to know.
pub fn advice(chase: Chase) -> Advice {
  // Nothing crowds out the warning that a stretch is within 15 points of snapping, and it's never a
  // false alarm.
  claim (result is :let_go(_)) == (chase.tension > 0 and chase.tension > chase.limit() - 15 * point)
  claim if result is :let_go(stretch) {
    is_out(stretch, chase.trail.length) and chase.lace.holds(stretch) == chase.limit()
  }

  // Failing that, it warns just when the same goes for the next stretch on the reel, and the marmot
  // is up. The gauge, the creak and the glow sound the alarm along with either warning.
  claim if result is :weak_stretch_next(stretch) { is_coming_out_weak(chase, stretch) }
  claim every stretch in 1..=stretch_count {
    if is_coming_out_weak(chase, stretch) { result.is_warning() }
  }

  claim is_straining(chase) == result.is_warning()

  // What it foretells at a fork is what the marmot would do there now.
  spec ahead = last_without_choice(chase)
  claim if result is :fork(urge) {
    way_for(urge, chase.burrow, ahead)
      == choose(chase.burrow, ahead, chase.tension, chase.marmot.strength)
  }

  // It only calls an exit the way out, and never tells the player to haul the marmot from one.
  claim if result is :exit { ahead.ending == :exit }
  claim if result is :den { ahead.ending == :den }
  claim if result is :dead_end { ahead.ending == :dead_end }
  claim if result is :fork(_) { ahead.ending == :junction }

  // The notes about the lace's two ends can crowd those out, so they have to be true.
  claim if result is :wedged { chase.trail.length == 130 * pixel }
  claim if result is :reel_nearly_empty { chase.trail.length > 2200 * pixel }

  // It never asks for a haul from the back of a dead end if the lace can neither move the marmot
  // nor tire it.
  claim if result is :dead_end and chase.trail.has_reached(:dead_end) {
    chase.limit() > chase.marmot.pull() or chase.limit() >= 30 * point
  }

  // It says that the marmot is stuck instead, unless there's a warning to give.
  claim (result is :stuck) == (is_stuck(chase) and not result.is_warning())

  if stretch_at_risk(chase) is some(stretch) {
    if is_out(stretch, chase.trail.length) { return :let_go(stretch) }
    return :weak_stretch_next(stretch)
  }

  if is_stuck(chase) { return :stuck }
  if chase.trail.length == head_start and chase.marmot.pace(chase.tension) < 0 { return :wedged }
  if chase.trail.length > lace_length - 2 * stretch_length { return :reel_nearly_empty }
  match last_without_choice(chase).ending {
    :dead_end => :dead_end
    :den => :den
    :exit => :exit
    :junction => :fork(chase.urge())
  }
}

spec fn is_coming_out_weak(chase: Chase, stretch: Stretch) -> Bool {
  not is_out(stretch, chase.trail.length)
    and is_out(stretch, chase.trail.length + 100 * pixel)
    and chase.marmot.mood != :resting
    and chase.tension > max(chase.lace.holds(stretch) - 15 * point, 0)
}

// No snap comes out of the blue. Whichever stretch goes, the advice was already a warning, unless
// the lace had no tension or the rocks took over 10 points from the stretch in that one tick.
pub proof fn warns_before_a_snap(chase: Chase, is_reeling: Bool) {
  require chase.outcome is none, chase.tension > 0
  claim if after_tick(chase, is_reeling) is some(next) and next.outcome is some(:snapped(stretch)) {
    advice(chase).is_warning() or next.lace.holds(stretch) < chase.lace.holds(stretch) - 10 * point
  }
}

// The advice doesn't give up too soon. Under the red line, a stuck marmot stays stuck.
pub proof fn stuck_for_good(chase: Chase, is_reeling: Bool) {
  require chase.outcome is none, chase.ticks > 0, is_stuck(chase)
  claim if after_tick(chase, is_reeling) is some(next) and next.tension <= chase.limit() {
    next.trail.length == chase.trail.length and is_stuck(next)
  }
}

// A claim can only call `tick` through an ordinary function whose result is optional.
fn after_tick(chase: Chase, is_reeling: Bool) -> Chase? {
  var next = chase
  next.tick(is_reeling)
  next
}
