// The field on a hike's first card that chooses another hike.
import ./game

pub view HikeField() {
  // Space is only a space in the field, so the focus moves on to where it reels.
  fn submit() {
    game.choose_number()
    if not game.is_number_refused { Window.focus("onward") }
  }

  <form on.submit={submit()}>
    <label>
      "Hike number"
      <input
        inputmode="numeric"
        autocomplete="off"
        aria-invalid={game.is_number_refused}
        value={game.typed_number}
        on.input={game.type_number(value)}
        on.change={game.leave_number()}
      />
    </label>
    <button>"Go"</button>
  </form>
}
