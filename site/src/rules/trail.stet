// The route that the marmot has traveled, from the entrance to the boot. The lace has no shape of
// its own, and lies along this route, so it can't be anywhere that the marmot hasn't been.
import json { Json }
import ./burrow { Ending, Tunnel }
import ./lace { Stretch, covers, number_at, stretch_count }

// A tunnel on the route, and how far from the entrance the route enters it.
pub data Leg { tunnel: Tunnel, start: Int }

pub fn Leg.end(self) -> Int { @start + @tunnel.length }

pub type Trail { pub readonly legs: List<Leg>, pub readonly length: Int }
  claim @legs.size > 0 and @legs[0].start == 0
  // Each leg begins where the one before it ends, so the lace has no gaps and cuts no corners.
  claim every i in 1..@legs.size {
    previous = @legs[i - 1]
    @legs[i].tunnel.from == previous.tunnel.to
      and @legs[i].start == previous.start + previous.tunnel.length
  }
  // The boot is in the last leg.
  claim 0 <= @length - @legs[@legs.size - 1].start <= @legs[@legs.size - 1].tunnel.length

pub Trail is Json

pub fn Trail.new(take first: Tunnel) -> Trail {
  Trail { legs: [Leg { tunnel: first, start: 0 }], length: 0 }
}

// The leg that the marmot is in.
pub fn Trail.tip(self) -> read Leg { @legs[@legs.size - 1] }

pub fn Trail.is_at_end(self) -> Bool {
  claim @legs.last() is some(leg) and result == (@length == leg.start + leg.tunnel.length)

  // This subtracts, since a sum could overflow in a trail that's being read from storage.
  @length - @tip().start == @tip().tunnel.length
}

pub fn Trail.has_reached(self, ending: Ending) -> Bool {
  @is_at_end() and @tip().tunnel.ending == ending
}

// Runs on, as far as the end of this tunnel at most.
pub fn Trail.run(edit self, distance: Int) {
  require distance >= 0
  claim @legs == old @legs
  claim @length == min(old @length + distance, @tip().end())

  @length = min(@length + distance, @tip().end())
}

pub fn Trail.enter(edit self, take way: Tunnel) {
  proved require @is_at_end() and way.from == @tip().tunnel.to
  claim @legs == old @legs + [Leg { tunnel: way, start: @length }]
  claim @length == old @length

  @legs.push(Leg { tunnel: way, start: @length })
}

// Hauls the marmot back the way that it came, as far as the start of this tunnel at most. From
// there the next haul takes it into the tunnel before, so that it has to choose again.
pub fn Trail.haul(edit self, distance: Int) {
  require distance >= 0
  spec backs_out = old @legs.size > 1 and old @length == old @tip().start
  claim @legs == if backs_out { (old @legs)[..old @legs.size - 1] } else { old @legs }
  claim @length == max(old @length - distance, @tip().start)

  if @legs.size > 1 and @length == @tip().start { @legs.truncate(@legs.size - 1) }
  @length = max(@length - distance, @tip().start)
}

// How far behind the boot the lace touches each rock. A rock that was passed twice is here twice.
pub fn Trail.rocks_behind(self) -> List<Int> {
  claim every behind in result {
    any leg in @legs {
      any rock in leg.tunnel.rocks { behind == @length - (leg.start + rock) }
    }
  }

  claim every leg in @legs {
    every rock in leg.tunnel.rocks {
      if leg.start + rock <= @length { result.has(@length - (leg.start + rock)) }
    }
  }

  claim every stretch in 1..=stretch_count {
    result.count(behind => covers(stretch, behind)) == @rocks_on(stretch)
  }

  rocks = @legs.flat_map(leg => leg.tunnel.rocks.map(rock => @length - (leg.start + rock)))
  prove rocks == all_rocks(@legs, @length)
  passed = rocks.filter(behind => behind >= 0)
  prove every stretch in 1..=stretch_count {
    passed.count(behind => covers(stretch, behind)) == @rocks_on(stretch)
  } by {
    counts_leg_by_leg(@legs, @length, stretch)
    prove passed.count(behind => covers(stretch, behind))
      == rocks.count(behind => number_at(behind) == stretch)
  }

  passed
}

// How many rocks are on a stretch. A rock counts once for each time that the route passes it.
pub spec fn Trail.rocks_on(self, stretch: Stretch) -> Int {
  @legs.sum(
    leg => leg.tunnel.rocks.count(rock => number_at(@length - (leg.start + rock)) == stretch)
  )
}

// How far behind the boot each of the route's rocks is, which is negative if it's still ahead.
spec fn all_rocks(legs: [Leg], length: Int) -> [Int] {
  legs.flat_map(leg => leg.tunnel.rocks.map(rock => length - (leg.start + rock)))
}

proof fn counts_leg_by_leg(legs: [Leg], length: Int, stretch: Stretch) {
  claim all_rocks(legs, length).count(behind => number_at(behind) == stretch) == legs.sum(
    leg => leg.tunnel.rocks.count(rock => number_at(length - (leg.start + rock)) == stretch)
  )

  if legs.size > 0 { counts_leg_by_leg(legs[1..], length, stretch) }
}
