// Five chases in a row on one lace, and the patches between them.
import json { Json }
import ./chase { Chase }
import ./lace { Lace, Stretch, stretch_count }

pub const hike_count = 999
pub const burrows_per_hike = 5
pub const patch_count = 3

pub type HikeNumber = Int where 1 <= it <= hike_count
pub type Wins = Int where 0 <= it <= burrows_per_hike

pub fn parse_number(typed: Str) -> HikeNumber? { HikeNumber.of(try typed.trim().parse_digits(10)) }

pub type Refusal = no_wear | no_patch_left

pub type Hike {
  pub readonly number: HikeNumber,
  pub readonly wins: Wins,
  // The total time of the chases that were won.
  pub readonly ticks: Size,
  // The lace as the last win left it, and the stretches to patch as the next chase starts.
  pub readonly lace: Lace,
  pub readonly picks: List<Stretch>,
}
  // allow(slow-guard): a reader only compares the picks once it knows that there are three at most.
  claim @picks.size <= 3 and are_distinct(@picks)
  claim every stretch in @picks { @lace.wear_on(stretch) > 0 }

pub Hike is Json

spec fn are_distinct(picks: [Stretch]) -> Bool {
  every later in 0..picks.size {
    every earlier in 0..later { picks[earlier] != picks[later] }
  }
}

pub fn Hike.new(number: HikeNumber) -> Hike {
  claim result.number == number and result.wins == 0 and result.ticks == 0
  claim every stretch in 1..=stretch_count { result.lace.wear_on(stretch) == 0 }

  Hike { number, wins: 0, ticks: 0, lace: Lace(), picks: [] }
}

pub fn Hike.is_finished(self) -> Bool { @wins == burrows_per_hike }

pub fn Hike.next_number(self) -> HikeNumber { @number % hike_count + 1 }

pub fn Hike.add_win(edit self, chase: Chase) {
  require chase.is_won() and not @is_finished()
  claim @number == old @number and @wins == old @wins + 1 and @ticks == old @ticks + chase.ticks
  claim every stretch in 1..=stretch_count { @lace.wear_on(stretch) == chase.lace.wear_on(stretch) }

  // A worn stretch is only passed over for three that are more worn, or as worn and lower.
  claim every other in 1..=stretch_count {
    if @lace.wear_on(other) > 0 and not @picks.has(other) {
      @picks.size == 3 and (every picked in @picks { comes_before(@lace, picked, other) })
    }
  }

  @wins += 1
  @ticks += chase.ticks
  @lace = chase.lace
  @picks = most_worn(chase.lace)
}

spec fn comes_before(lace: Lace, first: Stretch, second: Stretch) -> Bool {
  lace.wear_on(first) > lace.wear_on(second)
    or (lace.wear_on(first) == lace.wear_on(second) and first < second)
}

fn most_worn(lace: Lace) -> List<Stretch> {
  var picks = List<Stretch>()
  for count in 0..patch_count {
    invariant every other in 1..=stretch_count {
      if lace.wear_on(other) > 0 and not picks.has(other) {
        picks.size == count and (every picked in picks { comes_before(lace, picked, other) })
      }
    }

    if most_worn_besides(lace, picks) is some(stretch) { picks.push(stretch) }
  }

  picks
}

fn most_worn_besides(lace: Lace, picks: [Stretch]) -> Stretch? {
  claim if result is some(found) { lace.wear_on(found) > 0 and not picks.has(found) }
  claim every other in 1..=stretch_count {
    if lace.wear_on(other) > 0 and not picks.has(other) {
      result is some(found) and (found == other or comes_before(lace, found, other))
    }
  }

  var worst: Stretch? = none, most = 0
  for stretch in 1..=stretch_count {
    if lace.wear_on(stretch) > most and not picks.has(stretch) {
      worst = stretch
      most = lace.wear_on(stretch)
    }
  }

  worst
}

// Picks a stretch, or takes its pick back.
pub fn Hike.toggle(edit self, stretch: Stretch) -> Refusal? {
  claim identical(self, Hike { ..old self, picks: @picks })

  // Only a stretch with no wear, or a fourth pick, is refused.
  spec was_picked = old @picks.has(stretch)
  claim (result is some(:no_wear)) == (@lace.wear_on(stretch) == 0)
  claim (result is none) == (was_picked or (@lace.wear_on(stretch) > 0 and old @picks.size < 3))
  claim @picks.has(stretch) == (result is none and not was_picked)
  claim every other in 1..=stretch_count {
    other == stretch or @picks.has(other) == old @picks.has(other)
  }

  if @lace.wear_on(stretch) == 0 { return :no_wear }
  if @picks.has(stretch) {
    @picks.retain(other => other != stretch)
  } else {
    if @picks.size == patch_count { return :no_patch_left }
    @picks.push(stretch)
  }

  none
}

// The lace that the next chase starts with.
pub fn Hike.patched_lace(self) -> Lace {
  claim every stretch in 1..=stretch_count {
    result.wear_on(stretch) == if @picks.has(stretch) { 0 } else { @lace.wear_on(stretch) }
  }

  // Whatever was picked, no four stretches all lose wear.
  claim every a in 1..=stretch_count {
    every b in 1..a {
      every c in 1..b {
        every d in 1..c {
          result.wear_on(a) == @lace.wear_on(a)
            or result.wear_on(b) == @lace.wear_on(b)
            or result.wear_on(c) == @lace.wear_on(c)
            or result.wear_on(d) == @lace.wear_on(d)
        }
      }
    }
  }

  var patched = @lace
  patched.patch(@picks)
  patched
}
