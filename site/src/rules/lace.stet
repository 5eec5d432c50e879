// The bootlace, in numbered stretches. Stretch 1 is tied to the boot, and the numbers rise toward
// the hiker. A stretch is always the same distance from the boot, so it takes its wear with it as
// the lace runs out and is reeled in.
import json { Json }
import ./burrow { pixel, point }

pub const stretch_count = 24
pub const stretch_length = 100 * pixel
pub const lace_length = stretch_count * stretch_length

// The tension that a stretch holds before it has any wear.
pub const holds_when_new = 100 * point

pub type Stretch = Int where 1 <= it <= stretch_count

pub type Lace { wear: List<Int> }
  claim @wear.size == stretch_count
  claim every worn in @wear { 0 <= worn <= holds_when_new }

pub Lace is Json

pub fn Lace.new() -> Lace {
  claim every stretch in 1..=stretch_count { result.holds(stretch) == 100 * point }

  Lace { wear: List.filled(stretch_count, 0) }
}

pub fn Lace.wear_on(self, stretch: Stretch) -> Int { @wear[stretch - 1] }

// The most tension that a stretch can take.
pub fn Lace.holds(self, stretch: Stretch) -> Int {
  claim result + @wear_on(stretch) == 100 * point

  holds_when_new - @wear_on(stretch)
}

// The number of the lace at this distance from the boot. Each hundred pixels has the next one.
pub spec fn number_at(behind: Int) -> Int { behind.floor_div(100 * pixel) + 1 }

// Whether any of a stretch has left the reel. What's still on the reel bears no load.
pub fn is_out(stretch: Stretch, length_out: Int) -> Bool {
  claim result == (stretch <= number_at(max(length_out - 1, 0)))

  stretch == 1 or (stretch - 1) * stretch_length < length_out
}

// Whether the lace at this distance from the boot belongs to the stretch.
pub fn covers(stretch: Stretch, behind: Int) -> Bool {
  claim result == (stretch == number_at(behind))

  (stretch - 1) * stretch_length <= behind < stretch * stretch_length
}

// Each rock wears the stretch that's on it by `amount`. The rocks are given by their distances from
// the boot.
pub fn Lace.fray(edit self, rocks: [Int], amount: Int) {
  require amount >= 0
  claim every stretch in 1..=stretch_count {
    added = amount * rocks.count(behind => covers(stretch, behind))
    @wear_on(stretch) == min(old @wear_on(stretch) + added, holds_when_new)
  }

  for stretch in 1..=stretch_count {
    added = amount * rocks.count(behind => covers(stretch, behind))
    @wear[stretch - 1] = min(@wear[stretch - 1] + added, holds_when_new)
  }
}

// Makes each of these stretches new.
pub fn Lace.patch(edit self, stretches: [Stretch]) {
  claim every stretch in 1..=stretch_count {
    @wear_on(stretch) == if stretches.has(stretch) { 0 } else { old @wear_on(stretch) }
  }

  for stretch in 1..=stretch_count {
    if stretches.has(stretch) { @wear[stretch - 1] = 0 }
  }
}

// The stretch that would be the first to go, of those that are off the reel.
pub fn Lace.weakest(self, length_out: Int) -> Stretch {
  claim is_out(result, length_out)
  claim every other in 1..=stretch_count {
    if is_out(other, length_out) { @holds(result) <= @holds(other) }
  }

  var weakest: Stretch = 1
  for stretch in 2..=stretch_count {
    if is_out(stretch, length_out) and @holds(stretch) < @holds(weakest) { weakest = stretch }
  }

  weakest
}
