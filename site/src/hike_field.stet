// The field on a hike's first card that chooses another hike.
import ./game
import ./rules/hike { HikeNumber, parse_number }

pub view HikeField(number: HikeNumber, edit is_refused: Bool) {
  var typed = "{number}"

  // The "Hike" button can change the hike too.
  task follow_the_hike {
    restart on game.level.plan.name

    @typed = "{number}"
    @is_refused = false
  }

  fn choose() {
    if game.catch_up() { return }
    chosen = parse_number(@typed)
    @is_refused = chosen is none
    if chosen is some(other) and other != number { game.open_hike(other) }
  }

  // Space is only a space in the field, so the focus moves on to where it reels.
  fn submit() {
    choose()
    if not @is_refused { Window.focus("onward") }
  }

  <form on.submit={submit()}>
    <label>
      "Hike number"
      <input
        inputmode="numeric"
        autocomplete="off"
        aria-invalid={@is_refused}
        value={edit @typed}
        on.change={choose()}
      />
    </label>
    <button>"Go"</button>
  </form>
}
