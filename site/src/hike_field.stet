// The field on a hike's first card that chooses another hike.
import ./keeper
import ./presses
import ./trailhead

pub view HikeField() {
  // Space is only a space in the field, so the focus moves on to where it reels.
  fn submit() {
    presses.perform(:choose_number)
    if not trailhead.is_refused { Window.focus("onward") }
  }

  // The kept hike's number waits for Go or a start. A press that left the field might abandon it.
  fn leave() {
    is_kept = trailhead.number is some(number) and keeper.is_kept(number)
    if not is_kept { presses.perform(:choose_number) }
  }

  <form on.submit={submit()}>
    <label>
      "Hike number"
      <input
        inputmode="numeric"
        autocomplete="off"
        aria-invalid={trailhead.is_refused}
        value={trailhead.typed}
        on.input={trailhead.type_in(value)}
        on.change={leave()}
      />
    </label>
    <button>"Go"</button>
  </form>
}
