// What lies ahead of the marmot, which is what the signs and the advice are about.
import ./burrow { Tunnel, pixel, point }
import ./chase { Chase, head_start }
import ./fork { Urge, choose, way_for }
import ./lace { Stretch, is_out, lace_length, stretch_count, stretch_length }

// A warning always comes with this much to spare, and never with more than `earliest_call`.
const close_call = 15 * point
const earliest_call = 35 * point

// A player takes 0.3 s to let go, and a warning may wait a thirtieth of a second for its frame.
const reaction_ticks = 34

// A marmot takes less lace than this before a late answer has eased the tension again.
const reaction_run = 50 * pixel

pub type Advice =
  | let_go(Stretch)
  | weak_stretch_next(Stretch)
  | wedged
  | reel_nearly_empty
  | dead_end
  | den
  | exit
  | fork(Urge)

spec fn Advice.is_warning(self) -> Bool { self is :let_go(_) | :weak_stretch_next(_) }

// The first tunnel from the marmot's own that ends at a fork, or that has no way on.
pub fn last_without_choice(chase: Chase) -> Tunnel {
  var tunnel = chase.trail.tip().tunnel

  // The count keeps a ring of tunnels that has no fork from going on forever.
  for _ in 0..chase.burrow.size {
    [only] = tunnel.ways_on(chase.burrow) else break
    tunnel = only
  }

  tunnel
}

// The stretch that the player has to let go for. A lace takes a while to go slack, so that counts
// the next one to leave the reel, unless the marmot is resting and can't take it out.
fn stretch_at_risk(chase: Chase) -> Stretch? {
  if chase.tension == 0 { return none }
  if spare(chase, chase.weakest()) < close_call { return chase.weakest() }
  next = chase.lace.weakest(chase.trail.length + stretch_length)
  if chase.marmot.mood != :resting and spare(chase, next) < close_call { return next }

  // The tension rises fastest while it's low, so a worn stretch can need more notice than that.
  if spare(chase, next) > earliest_call { return none }
  stretch = try overloaded_by_holding_on(chase)
  if spare(chase, stretch) <= earliest_call { stretch } else { none }
}

fn spare(chase: Chase, stretch: Stretch) -> Int { chase.lace.holds(stretch) - chase.tension }

// The stretch that couldn't take it if the player held on for as long as it takes to react. There's
// no chance in a chase, so this finds out by playing it. A player who eases off a little has more
// lace out than one who doesn't, so this counts all that could be out by then.
fn overloaded_by_holding_on(chase: Chase) -> Stretch? {
  claim if result is some(stretch) {
    is_out(stretch, chase.trail.length) or is_next_off_the_reel(chase, stretch)
  }

  reach = chase.trail.length + (if chase.marmot.mood == :resting { 0 } else { reaction_run })
  var later = copy chase
  for _ in 0..reaction_ticks {
    later.tick(true)
    weakest = later.lace.weakest(reach)
    if spare(later, weakest) < 0 { return weakest }
  }

  none
}

pub fn is_straining(chase: Chase) -> Bool { stretch_at_risk(chase) is not none }

// The one thing that the player most needs to know.
pub fn advice(chase: Chase) -> Advice {
  // Nothing crowds out the warning that a stretch is within 15 points of snapping.
  claim if chase.tension > 0 and chase.tension > chase.limit() - 15 * point {
    result is :let_go(stretch) and chase.lace.holds(stretch) == chase.limit()
  }

  // It warns just when a stretch calls for that, and names such a stretch.
  claim every stretch in 1..=stretch_count {
    if calls_for_a_warning(chase, stretch) { result.is_warning() }
  }

  claim if result is :let_go(stretch) | :weak_stretch_next(stretch) {
    calls_for_a_warning(chase, stretch)
      and is_out(stretch, chase.trail.length) == (result is :let_go(_))
  }

  // The gauge, the creak and the glow sound the alarm along with either warning.
  claim is_straining(chase) == result.is_warning()

  // What it foretells at a fork is what the marmot would do there now.
  spec ahead = last_without_choice(chase)
  claim if result is :fork(urge) {
    way_for(urge, chase.burrow, ahead)
      == choose(chase.burrow, ahead, chase.tension, chase.marmot.strength)
  }

  // It only calls an exit the way out, and never tells the player to haul the marmot from one.
  claim if result is :exit { ahead.ending == :exit }
  claim if result is :den { ahead.ending == :den }
  claim if result is :dead_end { ahead.ending == :dead_end }
  claim if result is :fork(_) { ahead.ending == :junction }

  // The notes about the lace's two ends can crowd those out, so they have to be true.
  claim if result is :wedged { chase.trail.length == 130 * pixel }
  claim if result is :reel_nearly_empty { chase.trail.length > 2200 * pixel }

  if stretch_at_risk(chase) is some(stretch) {
    if is_out(stretch, chase.trail.length) { return :let_go(stretch) }
    return :weak_stretch_next(stretch)
  }

  if chase.trail.length == head_start and chase.marmot.pace(chase.tension) < 0 { return :wedged }
  if chase.trail.length > lace_length - 2 * stretch_length { return :reel_nearly_empty }
  match last_without_choice(chase).ending {
    :dead_end => :dead_end
    :den => :den
    :exit => :exit
    :junction => :fork(chase.urge())
  }
}

spec fn is_next_off_the_reel(chase: Chase, stretch: Stretch) -> Bool {
  not is_out(stretch, chase.trail.length)
    and is_out(stretch, chase.trail.length + 100 * pixel)
    and chase.marmot.mood != :resting
}

// A stretch calls for a warning within 15 points of snapping, and within 35 if any later would be
// too late for a slow player.
spec fn calls_for_a_warning(chase: Chase, stretch: Stretch) -> Bool {
  to_spare = chase.lace.holds(stretch) - chase.tension
  chase.tension > 0
    and (is_out(stretch, chase.trail.length) or is_next_off_the_reel(chase, stretch))
    and (to_spare < 15 * point
      or (to_spare <= 35 * point and overloaded_by_holding_on(chase) == some(stretch)))
}

// No snap comes out of the blue. Whichever stretch goes, the advice was already a warning, unless
// the lace had no tension or the rocks took over 10 points from the stretch in that one tick.
pub proof fn warns_before_a_snap(chase: Chase, is_reeling: Bool) {
  require chase.outcome is none, chase.tension > 0
  claim if after_tick(chase, is_reeling) is some(next) and next.outcome is some(:snapped(stretch)) {
    advice(chase).is_warning() or next.lace.holds(stretch) < chase.lace.holds(stretch) - 10 * point
  }
}

// A claim can only call `tick` through an ordinary function whose result is optional.
fn after_tick(chase: Chase, is_reeling: Bool) -> Chase? {
  var next = chase
  next.tick(is_reeling)
  next
}
