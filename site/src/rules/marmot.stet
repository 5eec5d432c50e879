// The marmot's strength and moods, and its tug of war with the reel.
import ./burrow { point }
import ./fork { tight_from }

pub const full_strength = 100 * point

pub type Strength = Int where 0 <= it <= full_strength
pub type Tension = Int where it >= 0

// It always braces before it sprints, which gives the player a moment to let go.
pub type Mood = resting | bracing | sprinting

// Sprints and rests take their lengths from these in turn, so that the rhythm is uneven but a
// second try at a burrow is a fair one.
const sprint_ticks = [340, 260, 400, 300, 370]
const rest_ticks = [130, 170, 110, 190]
const brace_ticks = 60
const cornered_ticks = 220

// The reel can pull this much harder than the marmot, and never less than `least_reel_pull`.
const reel_advantage = 25 * point
const least_reel_pull = 75 * point
const slackening = 60
const recovery = 7

pub data Marmot {
  strength: Strength = full_strength,
  mood: Mood = :bracing,
  ticks_left: Int = brace_ticks,
  sprints: Size = 0,
}

// The tension that it takes to stop the marmot. Any more hauls it back.
pub fn Marmot.pull(self) -> Int {
  if @mood == :sprinting { 65 * point + @strength * 2 / 5 } else { 20 * point + @strength / 6 }
}

// The tension a tick later. Reeling brings it toward more than the marmot's pull.
pub fn Marmot.tension_after(self, tension: Tension, is_reeling: Bool) -> Tension {
  claim if not is_reeling { result < tension or result == 0 }

  if not is_reeling { return max(tension - slackening, 0) }
  limit = max(@pull() + reel_advantage, least_reel_pull)
  if tension > limit { return max(tension - slackening, limit) }
  tension + (limit - tension) / 120
}

// How far it moves in a tick, which is negative if it's hauled back.
pub fn Marmot.pace(self, tension: Tension) -> Int {
  claim if result > 0 { @mood == :sprinting }
  claim if result < 0 { tension > @pull() }

  // A sprint always gains ground on a slack lace, and a point more than its pull always hauls it.
  claim if @mood == :sprinting and tension < tight_from { result > 0 }
  claim if tension >= @pull() + point { result < 0 }

  if tension > @pull() {
    excess = min(tension - @pull(), reel_advantage)
    return -(excess * (130 - @strength / 250) / reel_advantage)
  }

  if @mood != :sprinting { return 0 }
  top_speed = 80 + @strength / 400
  top_speed * (@pull() - tension) / @pull()
}

// A tick passes. Fighting the lace tires it, and only a rest on a slack lace revives it.
pub fn Marmot.live(edit self, tension: Tension) {
  claim if @strength > old @strength { tension < tight_from and old @mood != :sprinting }
  claim if old @mood == :sprinting { @strength < old @strength or @strength == 0 }
  claim if old @mood != :sprinting and tension < tight_from {
    @strength > old @strength or @strength == full_strength
  }

  change = if @mood == :sprinting {
    -(1 + tension / 500)
  } else if tension >= tight_from {
    -(tension / 1500)
  } else {
    recovery
  }

  @strength = (@strength + change).clamp(0, full_strength)
  @ticks_left -= 1
  if @ticks_left <= 0 { @change_mood() }
}

// With nowhere to run, it sits tight until it's hauled away.
pub fn Marmot.settle(edit self) {
  @mood = :resting
  @ticks_left = cornered_ticks
}

fn Marmot.change_mood(edit self) {
  match @mood {
    :resting => {
      @mood = :bracing
      @ticks_left = brace_ticks
    }
    :bracing => {
      @mood = :sprinting
      @ticks_left = sprint_ticks[@sprints % sprint_ticks.size]
    }
    :sprinting => {
      @mood = :resting
      @ticks_left = rest_ticks[@sprints % rest_ticks.size]
      @sprints += 1
    }
  }
}
