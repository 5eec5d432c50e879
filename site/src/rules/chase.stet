// One attempt to get the boot back. This ties the other rules together, a tick at a time.
import json { Json }
import ./burrow { Tunnel, pixel, point }
import ./fork { Urge, choose, tight_from, urge_from }
import ./lace { Lace, Stretch, covers, is_out, lace_length, stretch_count }
import ./marmot { Marmot, Tension }
import ./trail { Trail }

// The boot went in toe first, and wedges this far from the entrance if it's hauled back.
pub const head_start = 130 * pixel

// A sprinting marmot saws the lace to and fro, which rubs it as much as this pace would.
const thrashing = 30

// Even a slack lace lies on the rocks with this much force.
const lace_weight = 3 * point
const toughness = 70_000

// The pull that snaps a lace can jerk a cornered marmot back this far in the same tick.
pub const last_jerk = 2

pub type Outcome = boot_back | snapped(Stretch) | reached_den | out_of_lace | stuck

pub type Chase {
  pub readonly burrow: List<Tunnel>,
  pub readonly trail: Trail,
  pub readonly lace: Lace,
  pub readonly marmot: Marmot,
  pub readonly tension: Tension,
  pub readonly ticks: Int,
  pub readonly outcome: Outcome?,
}
  // The page tests these claims as it reads a kept chase, so they use patterns, as `is_won` does.
  claim @ticks >= 0
  // The lace runs from the entrance, through this burrow's tunnels.
  claim @burrow.size > 0 and @trail.legs[0].tunnel == @burrow[0]
  // allow(slow-guard): a burrow has few tunnels, and the only reader is of the player's own save.
  claim every leg in @trail.legs { @burrow.has(leg.tunnel) }
  // Only an overloaded stretch snaps, and the chase never goes on with one.
  claim if @outcome is some(:snapped(stretch)) {
    is_out(stretch, @trail.length) and @tension > @lace.holds(stretch)
  } else {
    every stretch in 1..=stretch_count {
      if is_out(stretch, @trail.length) { @tension <= @lace.holds(stretch) }
    }
  }
  // The reel can't pull harder than this, even against a fresh marmot.
  claim @tension <= 130 * point
  // The boot is never hauled out by the entrance.
  claim @trail.length >= min(head_start, @burrow[0].length)
  // The boot only comes back by an exit.
  claim if @outcome is some(:boot_back) {
    @trail.is_at_end() and @trail.tip().tunnel.ending == :exit
  }
  // It's only lost to a den in a den, and the reel is only empty once all of the lace is out.
  claim if @outcome is some(:reached_den) {
    @trail.is_at_end() and @trail.tip().tunnel.ending == :den
  }
  claim if @outcome is some(:out_of_lace) { @trail.length >= lace_length }
  // No chase goes on with more lace out than there is, or from an exit or a den.
  claim if @outcome is none | some(:stuck) { @trail.length < lace_length }
  claim if @outcome is none and @ticks > 0 and @trail.is_at_end() {
    @trail.tip().tunnel.ending is :junction | :dead_end
  }
  // A marmot sits tight at the back of a dead end.
  claim if @ticks > 0 and @trail.has_reached(:dead_end) { @marmot.mood == :resting }
  // It's only stuck in a hopeless dead end, and no chase goes on from one.
  claim if @outcome is some(:stuck) { @ticks > 0 and is_hopeless(@trail, @lace, @marmot) }
  claim if @outcome is none and @ticks > 0 { not is_hopeless(@trail, @lace, @marmot) }
  // A marmot that has come out always gives up the boot, unless the lace snapped as it did.
  claim if @ticks > 0 and @trail.is_at_end() and @trail.tip().tunnel.ending == :exit {
    @outcome is some(:boot_back | :snapped(_))
  }

pub Chase is Json

// The burrow's first tunnel is its entrance.
pub fn Chase.new(take burrow: List<Tunnel>, take lace: Lace = Lace()) -> Chase {
  require burrow.size > 0
  claim result.burrow == burrow and result.trail.legs.size == 1
  claim result.trail.length == min(head_start, burrow[0].length)
  claim result.outcome is none and result.ticks == 0 and result.tension == 0
  claim result.marmot.strength == 100 * point
  claim every stretch in 1..=stretch_count { result.lace.wear_on(stretch) == lace.wear_on(stretch) }

  var trail = Trail(burrow[0])
  trail.run(head_start)
  Chase { burrow, trail, lace, marmot: Marmot {}, tension: 0, ticks: 0, outcome: none }
}

// Keep this a pattern. In a page, Stet 56 takes `none == some(:boot_back)` to be true.
pub fn Chase.is_won(self) -> Bool { @outcome is some(:boot_back) }

// What the marmot would do if it came to a fork now.
pub fn Chase.urge(self) -> Urge { urge_from(@tension, @marmot.strength) }

pub fn Chase.weakest(self) -> Stretch { @lace.weakest(@trail.length) }

// The most tension that the lace can take just now.
pub fn Chase.limit(self) -> Int {
  // The gauge draws its red line here, so the lace snaps just when the tension is past it.
  claim (@outcome is some(:snapped(_))) == (@tension > result)
  claim any stretch in 1..=stretch_count {
    is_out(stretch, @trail.length) and result == @lace.holds(stretch)
  }

  claim every stretch in 1..=stretch_count {
    if is_out(stretch, @trail.length) { result <= @lace.holds(stretch) }
  }

  @lace.holds(@weakest())
}

pub fn Chase.tick(edit self, is_reeling: Bool) {
  claim @burrow == old @burrow
  claim if old @outcome is not none { identical(self, old self) }
  claim if old @outcome is none { @ticks == old @ticks + 1 }

  // The route changes only at the marmot's end. It loses the tunnel that the marmot was hauled out
  // of, or gains the one that it chose from the tension and its strength.
  spec before = old @trail.legs
  claim @trail.legs == before
    or @trail.legs == before[..before.size - 1]
    or (@trail.legs[..@trail.legs.size - 1] == before
      and @trail.length == old @trail.tip().end()
      and choose(@burrow, old @trail.tip().tunnel, @tension, old @marmot.strength)
        == some(@trail.tip().tunnel))

  // The boot never jumps. It goes at most 1.3 pixels back in a tick, or 1.05 forward.
  claim -130 <= @trail.length - old @trail.length <= 105

  // It only goes forward in a sprint that's stronger than the tension. It only goes back under more
  // tension than the marmot can stand against, which is never less than 20 points.
  spec marmot = old @marmot
  claim if @trail.length > old @trail.length or @trail.legs.size > before.size {
    marmot.mood == :sprinting and @tension < marmot.pull()
  }

  claim if @trail.length < old @trail.length or @trail.legs.size < before.size {
    @tension > marmot.pull() and @tension > 20 * point
  }

  // And it does go, at the marmot's pace.
  claim if old @outcome is none {
    has_moved(old @trail, @trail, @burrow, marmot.pace(@tension))
  }

  // Wear never heals or moves along the lace, and a stretch only gains any while it's on a rock.
  claim every stretch in 1..=stretch_count { @lace.wear_on(stretch) >= old @lace.wear_on(stretch) }
  claim every stretch in 1..=stretch_count {
    if @lace.wear_on(stretch) > old @lace.wear_on(stretch) { is_on_rock(stretch, @trail) }
  }

  // A stretch that slides over a rock does wear, unless there's nothing left of it.
  claim every stretch in 1..=stretch_count {
    if @trail.length != old @trail.length and is_on_rock(stretch, @trail) {
      @lace.wear_on(stretch) > old @lace.wear_on(stretch) or @lace.holds(stretch) == 0
    }
  }

  // Every rock that's on a stretch takes the same toll of it.
  claim if old @outcome is none {
    slide = (@trail.length - old @trail.length).abs()
    every stretch in 1..=stretch_count {
      added = wear_from(slide, marmot, @tension) * @trail.rocks_on(stretch)
      @lace.wear_on(stretch) == min(old @lace.wear_on(stretch) + added, 100 * point)
    }
  }

  // A lace with no tension never snaps.
  claim if @outcome is some(:snapped(_)) { @tension > 0 }

  // Letting go takes off 0.6 points in each tick. Reeling tightens the lace, but never jerks it.
  claim if old @outcome is none and not is_reeling { @tension == max(old @tension - 60, 0) }
  claim if old @outcome is none and is_reeling and old @tension < 70 * point {
    @tension > old @tension
  }

  claim @tension <= old @tension + 110

  // The marmot tires or revives by the tension that it has just felt.
  claim if old @outcome is none { @marmot.strength == strength_after(marmot, @tension) }

  // It never sprints without bracing first.
  claim if @marmot.mood == :sprinting { marmot.mood != :resting }

  if @outcome is not none { return }
  @ticks += 1
  @tension = @marmot.tension_after(@tension, is_reeling)

  length_before = @trail.length
  move_marmot(edit @trail, @burrow, @marmot, @tension)
  slide = (@trail.length - length_before).abs()
  @lace.fray(@trail.rocks_behind(), wear_from(slide, @marmot, @tension))

  @marmot.live(@tension)
  if @trail.has_reached(:dead_end) { @marmot.settle() }
  @outcome = judge(@trail, @lace, @marmot, @tension)
}

// The boot goes the whole pace, unless it meets an end of its tunnel or wedges by the entrance. The
// route gains a tunnel just when the marmot runs at a way on, and loses one just when the marmot is
// hauled from the very start of it.
spec fn has_moved(before: Trail, after: Trail, burrow: [Tunnel], pace: Int) -> Bool {
  has_way_on = any way in burrow { way.from == before.tip().tunnel.to }
  enters = pace > 0 and before.length == before.tip().end() and has_way_on
  backs_out = pace < 0 and before.length == before.tip().start and before.legs.size > 1
  rearmost = max(after.tip().start, min(before.length, head_start))
  after.length == max(rearmost, min(before.length + pace, before.tip().end()))
    and after.legs.size == before.legs.size + (if enters { 1 } else if backs_out { -1 } else { 0 })
}

// A rock's distance from the boot is the lace that's out, less the rock's distance from the
// entrance.
spec fn is_on_rock(stretch: Stretch, trail: Trail) -> Bool {
  any leg in trail.legs {
    any rock in leg.tunnel.rocks { covers(stretch, trail.length - (leg.start + rock)) }
  }
}

spec fn strength_after(marmot: Marmot, tension: Tension) -> Int {
  var later = marmot
  later.live(tension)
  later.strength
}

fn move_marmot(edit trail: Trail, burrow: [Tunnel], marmot: Marmot, tension: Tension) {
  pace = marmot.pace(tension)
  if pace < 0 {
    trail.haul(min(-pace, max(trail.length - head_start, 0)))
  } else if pace > 0 and trail.is_at_end() {
    way = choose(burrow, trail.tip().tunnel, tension, marmot.strength) else return
    trail.enter(way)
  } else {
    trail.run(pace)
  }
}

// What one rock does to the lace in a tick.
fn wear_from(slide: Int, marmot: Marmot, tension: Tension) -> Int {
  rubbing = slide + (if marmot.mood == :sprinting { thrashing } else { 0 })
  (rubbing * (tension + lace_weight)).ceil_div(toughness)
}

// A rock spares a lace that lies still, and is never gentler for a harder pull or a longer slide.
pub proof fn wear_rises_with_the_load(
  slide: Size,
  marmot: Marmot,
  tension: Tension,
  further: Size,
  tighter: Tension,
) {
  require slide <= further <= 130, tension <= tighter <= 130 * point
  claim (wear_from(slide, marmot, tension) == 0) == (slide == 0 and marmot.mood != :sprinting)
  claim wear_from(further, marmot, tighter) >= wear_from(slide, marmot, tension)
}

fn judge(trail: Trail, lace: Lace, marmot: Marmot, tension: Tension) -> Outcome? {
  weakest = lace.weakest(trail.length)
  if tension > lace.holds(weakest) { return :snapped(weakest) }
  if trail.has_reached(:exit) { return :boot_back }
  if trail.has_reached(:den) { return :reached_den }
  if trail.length >= lace_length { return :out_of_lace }
  if is_stuck(trail, lace, marmot) { return :stuck }
  none
}

// A cornered marmot sits tight, and the lace is too frayed either to move it or to tire it. A
// stretch that a jerk would bring back onto the reel doesn't count.
fn is_stuck(trail: Trail, lace: Lace, marmot: Marmot) -> Bool {
  if not trail.has_reached(:dead_end) { return false }
  holds = lace.holds(lace.weakest(trail.length - last_jerk))
  holds < tight_from and holds <= marmot.pull()
}

// The marmot is at the back of a dead end. Some stretch that's out, by over a fiftieth of a pixel,
// holds less than 30, and no tension that it holds is more than the marmot's pull.
spec fn is_hopeless(trail: Trail, lace: Lace, marmot: Marmot) -> Bool {
  trail.is_at_end()
    and trail.tip().tunnel.ending == :dead_end
    and (any stretch in 1..=stretch_count {
      is_out(stretch, trail.length - 2)
        and lace.holds(stretch) < 30 * point
        and lace.holds(stretch) <= marmot.pull()
    })
}

// A chase that's called stuck can't be won. If it were played on, then whatever the player did, the
// next tick would snap the lace or leave it stuck again, and so on for every tick after that.
pub proof fn stuck_for_good(chase: Chase, is_reeling: Bool) {
  require chase.outcome == some(:stuck)
  claim if played_on(chase, is_reeling) is some(next) { next.outcome is some(:stuck | :snapped(_)) }
}

// Takes a stuck chase as the start of a new one, and plays a tick of that.
fn played_on(chase: Chase, is_reeling: Bool) -> Chase? {
  if chase.outcome is not some(:stuck) { return none }
  var next = Chase { ..chase, ticks: 0, outcome: none }
  next.tick(is_reeling)
  next
}
