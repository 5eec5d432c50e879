// Between a hike's chases, the dashboard's stretches are buttons that pick them for a patch.
import ./presses
import ./rules/hike { Refusal }
import ./rules/lace { Stretch }

const refusal_time = 4s

var refused: Text? = none

action toggle(stretch: Stretch) {
  restart if running

  @refused = presses.perform(:pick(stretch)).map(refusal => words(refusal, stretch))
  await sleep(refusal_time)
  @refused = none
}

fn words(refusal: Refusal, stretch: Stretch) -> Text {
  match refusal {
    :no_wear => "Stretch {stretch} has no wear to patch."
    :no_patch_left => "You have just three patches. Take one back first."
  }
}

pub view Pick(stretch: Stretch, holds: Int, is_picked: Bool) {
  <button
    class="plain"
    class.unworn={holds == 100}
    aria-label="Patch stretch {stretch}"
    aria-description="It holds {holds}"
    aria-pressed={is_picked}
    on.click={toggle(stretch)}
  >
    <small>{stretch}</small>
    <b>{holds}</b>
  </button>
}

pub view Refused() {
  if @refused is some(why) { <p class="refused" role="alert">{why}</p> }
}
