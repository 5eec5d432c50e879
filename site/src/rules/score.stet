// Stars, and the player's best results.
import json { Json }
import ./burrow { point, ticks_per_second }
import ./chase { Chase }
import ./lace { lace_length, stretch_count }

pub type Stars = Int where 0 <= it <= 3

// A win earns one star, and another for each of these that it meets.
pub data Goals { seconds: Int, lace: Int }

// What the weakest stretch holds, in whole points. That counts the lace that's back on the reel.
pub fn lace_left(chase: Chase) -> Int { chase.lace.holds(chase.lace.weakest(lace_length)) / point }

pub fn Goals.is_quick(self, chase: Chase) -> Bool { chase.ticks <= @seconds * ticks_per_second }
pub fn Goals.is_gentle(self, chase: Chase) -> Bool { lace_left(chase) >= @lace }

pub fn Goals.stars(self, chase: Chase) -> Stars {
  claim (result > 0) == (chase.outcome == some(:boot_back))

  // The star for sparing the lace is about every stretch, on the reel or off it.
  spec is_quick = chase.ticks <= @seconds * 100
  spec is_gentle = every stretch in 1..=stretch_count { chase.lace.holds(stretch) >= @lace * point }
  claim if result > 0 {
    result == 1 + (if is_quick { 1 } else { 0 }) + (if is_gentle { 1 } else { 0 })
  }

  if not chase.is_won() { return 0 }
  1 + [@is_quick(chase), @is_gentle(chase)].count(is_met => is_met)
}

// The most stars and the best time needn't come from the same chase.
pub data Best { stars: Stars, ticks: Size }
pub Best is Json

// Each burrow that has been won, by its name.
pub data Records { burrows: Map<Text, Best> = Map() }
pub Records is Json

pub fn Records.add(edit self, burrow: Str, win: Best) {
  // No record is ever lost or made worse.
  claim every name, before in old @burrows {
    @burrows.get(name) is some(after)
      and after.stars >= before.stars
      and after.ticks <= before.ticks
  }

  // Nor does one get better than was earned, or change because of a win in another burrow.
  claim @burrows.get(burrow) == match (old @burrows).get(burrow) {
    some(before) => Best {
      stars: max(before.stars, win.stars),
      ticks: min(before.ticks, win.ticks),
    }
    none => win
  }

  claim every name, after in @burrows { name == burrow or (old @burrows).get(name) == after }

  edit best = @burrows.get_or_insert(burrow, win)
  best.stars = max(best.stars, win.stars)
  best.ticks = min(best.ticks, win.ticks)
}

// The better stars and the better time in each burrow that either has won.
pub fn Records.merged(self, other: Records) -> Records {
  claim every name, best in @burrows { result.has_matched(name, best) }
  claim every name, best in other.burrows { result.has_matched(name, best) }

  var both = self
  for name, best in other.burrows { both.add(name, best) }
  both
}

spec fn Records.has_matched(self, burrow: Str, win: Best) -> Bool {
  @burrows.get(burrow) is some(best) and best.stars >= win.stars and best.ticks <= win.ticks
}
