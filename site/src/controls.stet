// The ways to hold the reel, and the game's other keys.
import widgets/shortcuts { Command }
import ./frames
import ./game
import ./grips { Grip }
import ./lull
import ./presses { Press }

pub live commands: List<Command<Press>> = [
  Command { id: :pause, label: "Pause or resume", keys: "p" },
  Command {
    id: :restart,
    label: "Start this {if game.outing is :hike(_) { "hike" } else { "burrow" }} again",
    keys: "r",
  },
  Command { id: :mute, label: "Turn the sound on or off", keys: "m" },
  Command { id: :help, label: "How to play", keys: "h" },
]

var listener = shortcuts.Listener()

// Taking hold of the reel also starts the chase, or carries on with it.
pub fn hold(grip: Grip) {
  grips.hold_reel(grip)
  lull.note_press(grip)
  presses.perform(:start)
}

// Space reels wherever the focus is, so that a click on some other button can't take it away. A key
// that repeats does nothing, or it would press the button on the card that ends a chase.
pub fn press_key(event: KeyEvent) {
  if event.in_text_field { return }
  if event.key == "Enter" { lull.note_press(:key(event.key)) }
  if event.key == " " or (event.repeat and event.key == "Enter") { event.prevent_default() }
  if event.repeat { return }
  if event.key == " " { hold(:key(event.key)) }
  if @listener.press(event, @commands) is some(press) { presses.perform(press) }
}

pub fn release_key(event: KeyEvent) {
  if event.key == " " and not presses.shows_help { event.prevent_default() }
  grips.let_go_of_reel(:key(event.key))
}

// A key that's let go in another window is never reported, so leaving lets go of everything.
task pause_when_away {
  loop {
    await Window.wait_for(["blur", "visibilitychange", "pagehide"])
    frames.pause()
  }
}

// An area that reels in while it's pressed. With a handler for moves, it hears the pointer lift
// even if that has strayed outside it.
pub view Grippable(children: view(), ...div) {
  <div
    ...
    on.pointerdown={if event.button == 0 { hold(:pointer(event.id)) }}
    on.pointermove={}
    on.pointerup={grips.let_go_of_reel(:pointer(event.id))}
    on.pointercancel={grips.let_go_of_reel(:pointer(event.id))}
    on.contextmenu={event.prevent_default()}
    style.touch-action="none"
  >
    children()
  </div>
}
