// The player's best results in the hikes.
import json { Json }
import ./hike { Hike, HikeNumber, Wins, hike_count }

// The most burrows won, and the best total time once the hike has been finished.
pub data Entry { wins: Wins = 0, ticks: Size? = none }
pub Entry is Json

pub data Logbook { hikes: Map<Int, Entry> = Map() }
pub Logbook is Json

pub fn Logbook.entry(self, number: Int) -> Entry { @hikes.get(number) else Entry {} }

pub fn Logbook.add(edit self, hike: Hike) {
  spec before = old @entry(hike.number)
  claim @entry(hike.number).wins == max(before.wins, hike.wins)

  // Only a finished hike has a time, and a slower one never replaces it.
  claim if hike.wins < 5 { @entry(hike.number).ticks == before.ticks }
  claim if hike.wins == 5 and before.ticks is none { @entry(hike.number).ticks == some(hike.ticks) }
  claim if hike.wins == 5 and before.ticks is some(best) {
    @entry(hike.number).ticks == some(min(best, hike.ticks))
  }

  claim every other: Int { other == hike.number or @entry(other) == old @entry(other) }

  earned = Entry {
    wins: hike.wins,
    ticks: if hike.is_finished() { some(hike.ticks) } else { none },
  }

  @hikes[hike.number] = @entry(hike.number).better(earned)
}

// The most wins and the better time that either has for each hike.
pub fn Logbook.merged(self, other: Logbook) -> Logbook {
  claim every number: Int {
    result.entry(number) == @entry(number).better(other.entry(number))
  }

  var both = self
  for number, entry in other.hikes { both.hikes[number] = @entry(number).better(entry) }
  both
}

fn Entry.better(self, other: Entry) -> Entry {
  claim result.wins == max(@wins, other.wins)
  claim result.ticks == @ticks or result.ticks == other.ticks
  claim if @ticks is some(time) { result.ticks is some(best) and best <= time }
  claim if other.ticks is some(time) { result.ticks is some(best) and best <= time }

  ticks = if @ticks is some(time) { some(min(time, other.ticks else time)) } else { other.ticks }
  Entry { wins: max(@wins, other.wins), ticks }
}

// This is 1 if they're all finished.
pub fn Logbook.lowest_unfinished(self) -> HikeNumber {
  claim every lower in 1..result { @entry(lower).ticks is not none }
  claim @entry(result).ticks is none
    or (result == 1 and (every number in 1..=999 { @entry(number).ticks is not none }))

  for number in 1..=hike_count {
    if @entry(number).ticks is none { return number }
  }

  1
}
