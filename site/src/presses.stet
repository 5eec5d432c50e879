// All that the player can ask of the game. A new key or button gets a case in Press, and its
// handler calls `perform`, which sees to it that an old tab catches up first.
import ./frames
import ./game
import ./keeper
import ./lull
import ./rules/hike { Hike, HikeNumber, Refusal }
import ./rules/lace { Stretch }
import ./saves
import ./sound
import ./stage
import ./trailhead

pub type Press =
  | start
  | pause
  | restart
  | mute
  | help
  | fold_card
  | open_burrow(Int)
  | open_hike(HikeNumber)
  | open_unfinished_hike
  | choose_number
  | next_burrow
  | pick(Stretch)

pub var shows_help = false

pub fn close_help() { @shows_help = false }

// A tab that was frozen may not have heard that another has taken its hike further. It then shows
// that hike, and drops the press as meant for the old screen. Only a pick can be refused.
pub fn perform(press: Press) -> ignorable Refusal? {
  // Even a press that's dropped lets the browser open the sound, and may be part of a run of them.
  if press is :start { sound.wake() }
  refusal = if keeper.catch_up() { none } else { carry_out(press) }
  if press is :next_burrow { lull.start_waiting() }
  refusal
}

fn carry_out(press: Press) -> Refusal? {
  match press {
    :start => begin()
    :pause => pause_or_resume()
    :restart => start_again()
    :mute => sound.toggle()
    :help => open_help()
    :fold_card => game.toggle_card()
    :open_burrow(burrow) => open_burrow(burrow)
    :open_hike(number) => open_hike(number)
    :open_unfinished_hike => open_hike(saves.logbook.lowest_unfinished())
    :choose_number => choose_number()
    :next_burrow => if game.outing is :hike(hike) { game.show_hike(hike) }
    :pick(stretch) => return pick(stretch)
  }

  none
}

// Starts the chase or carries on with it, unless something is in the way.
fn begin() {
  // These two come first, since a press that they ignore mustn't unfold the card or take a number.
  if stage.is_picture_lost { return }
  if lull.is_awaited {
    lull.start_waiting()
    return
  }

  // The card comes back before its number is taken, so that a refusal can be read.
  game.unfold_card()
  if trailhead.is_showing and not takes_typed_number() { return }
  game.play()
}

// A press on the reel or the picture comes before the field hears that it's been left, so a start
// takes the number itself. This is false if that's refused, or leads to a kept hike's later burrow.
fn takes_typed_number() -> Bool {
  choose_number()
  trailhead.is_showing and not trailhead.is_refused
}

fn pause_or_resume() {
  if game.phase == :paused {
    sound.wake()
    begin()
  } else {
    frames.pause()
  }
}

fn open_help() {
  frames.pause()
  @shows_help = true
}

fn start_again() {
  match game.outing {
    :burrow(burrow) => open_burrow(burrow)
    :hike(hike) => open_hike(hike.number)
  }
}

fn open_burrow(burrow: Int) {
  keeper.forget()
  game.show_burrow(burrow)
}

// If another tab has kept the hike with this number, this carries on with that.
fn open_hike(number: HikeNumber) {
  keeper.forget()
  trailhead.fill_in(number)
  hike = Hike(number)
  if not keeper.show_kept_if_ahead_of(hike) { game.show_hike(hike) }
}

fn choose_number() {
  if not trailhead.is_showing { return }
  number = trailhead.submit() else return
  if game.outing != :hike(Hike(number)) { open_hike(number) }
}

fn pick(stretch: Stretch) -> Refusal? {
  refusal = game.toggle_pick(stretch)
  if refusal is none { keeper.keep_hike() }
  refusal
}
