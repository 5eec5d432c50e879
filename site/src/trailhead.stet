// What's in the field on a hike's first card, where the player can choose another hike.
import ./game
import ./rules/hike { HikeNumber, parse_number }

pub var typed = ""
pub var is_refused = false

tested claim if game.outing is :hike(hike) and hike.wins == 0 and game.phase != :ready {
  parse_number(@typed) == some(hike.number)
}

pub live is_showing = game.phase == :ready and game.outing is :hike(hike) and hike.wins == 0
pub live number = parse_number(@typed)

pub fn type_in(typed: Str) { @typed = typed }

pub fn fill_in(number: HikeNumber) {
  @typed = "{number}"
  @is_refused = false
}

// Gives the number that's typed, or has the card refuse what's there.
pub fn submit() -> HikeNumber? {
  @is_refused = @number is none
  @number
}
