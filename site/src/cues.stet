// Which sounds a moment of the chase calls for.
import ./rules/burrow { pixel }
import ./rules/chase { Chase }
import ./rules/outlook { is_straining }

const ratchet_tooth = 7 * pixel
const creak_ticks = 12

pub type Cue = ratchet | creak | whistle | turn | snap | fanfare | lament

pub fn cues_between(before: Chase, after: Chase) -> List<Cue> {
  match after.outcome {
    some(:boot_back) => return [:fanfare]
    some(:snapped(_)) => return [:snap]
    some(:reached_den | :out_of_lace | :stuck) => return [:lament]
    none => {}
  }

  var cues = List<Cue>()
  has_turned_reel = before.trail.length / ratchet_tooth != after.trail.length / ratchet_tooth
  if has_turned_reel and after.tension > 0 { cues.push(:ratchet) }
  if is_straining(after) and before.ticks / creak_ticks != after.ticks / creak_ticks {
    cues.push(:creak)
  }

  if before.marmot.mood != :bracing and after.marmot.mood == :bracing { cues.push(:whistle) }
  if after.trail.legs.size > before.trail.legs.size { cues.push(:turn) }
  cues
}
