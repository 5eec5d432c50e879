// The forks that a hike's burrows will have, before any tunnel is dug.
import random { Rng }
import ../rules/fork { Urge }

pub type Slope = up | straight | down

// `onward` leads to the exit. The others go nowhere, unless the fork rejoins.
pub data Fork { onward: Slope, others: List<Slope>, rejoins: Bool = false }

const kinds: List<Fork> = [
  Fork { onward: :straight, others: [:down] },
  Fork { onward: :straight, others: [:up] },
  Fork { onward: :straight, others: [:up, :down] },
  Fork { onward: :down, others: [:straight] },
  Fork { onward: :down, others: [:straight, :up] },
  Fork { onward: :up, others: [:straight] },
  Fork { onward: :up, others: [:straight, :down] },
  Fork { onward: :straight, others: [:down], rejoins: true },
  Fork { onward: :straight, others: [:up], rejoins: true },
]

// The fewest and the most forks in each of the five burrows.
const fork_counts = [(1, 2), (2, 2), (2, 3), (3, 3), (3, 3)]

// The urge that the fork needs, if only one will do.
fn Fork.need(self) -> Urge? {
  match @onward {
    :up => :climb
    :down => :dive
    :straight => if @others.size == 2 { :bolt } else { none }
  }
}

// A fork that has the same need, but takes less room.
pub fn Fork.plainer(self) -> Fork {
  Fork { onward: @onward, others: if @onward == :straight { @others } else { [:straight] } }
}

// Each burrow's forks, from the entrance on. No two burrows have the same.
pub fn draw(edit rng: Rng) -> List<List<Fork>> {
  loop {
    var burrows = List<List<Fork>>()
    for (fewest, most) in fork_counts {
      count = fewest + rng.below(most - fewest + 1)
      burrows.push(draw_burrow(edit rng, count))
    }

    needs = burrows.flat_map(forks => forks.filter_map(fork => fork.need()))
    if Set.of(needs).size == Urge.all.size and Set.of(burrows).size == burrows.size {
      return burrows
    }
  }
}

fn draw_burrow(edit rng: Rng, count: Int) -> List<Fork> {
  loop {
    forks = List.filled_by(count, _ => kinds[rng.below(kinds.size)])
    if is_fair(forks) and has_room(forks) { return forks }
  }
}

// A marmot that's left alone always dives, so that has to go wrong somewhere. One that has been
// winded for a climb isn't asked to be fresh again.
fn is_fair(forks: [Fork]) -> Bool {
  first_climb = forks.find_where(fork => fork.onward == :up) else forks.size
  forks.any(fork => not fork.rejoins and (fork.onward == :up or fork.others.has(:down)))
    and not forks[first_climb..].any(fork => fork.onward == :down)
}

// The way up from a last dive would have to get round the way that goes straight on.
fn has_room(forks: [Fork]) -> Bool {
  forks[forks.size - 1].onward != :down
    and forks.count(fork => fork.rejoins) <= 1
    and not (forks.size == 3 and is_crowded(forks))
}

// Three forks leave no room to tire the marmot before the first. Only one can have three ways, and
// not at the foot of a dive.
fn is_crowded(forks: [Fork]) -> Bool {
  for i in 1..forks.size {
    if forks[i - 1].onward == :down and forks[i].others.size == 2 { return true }
  }

  forks[0].onward == :up or forks.count(fork => fork.others.size == 2) > 1
}
