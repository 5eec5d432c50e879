// The keys and pointers that the player is holding. Two sets of them answer different questions.
import browser

pub type Grip = key(Text) | pointer(Int)

// Is the reel turning? Only a grip on the reel counts, and a pause drops it even if it's still
// down, so that the player has to take hold again.
var on_reel = Set<Grip>()

// Has the player stopped pumping? A grip on anything that could start a chase counts, such as
// "Start" or Enter, and it goes on counting through a pause until it's really let go.
var down = Set<Grip>()

pub live is_reel_held = not @on_reel.is_empty()
pub live is_any_down = not @down.is_empty()

pub fn hold_reel(grip: Grip) { @on_reel.add(grip) }
pub fn let_go_of_reel(grip: Grip) { @on_reel.swap_remove(grip) }
pub fn drop_reel() { @on_reel = Set<Grip>() }

pub fn note_down(grip: Grip) { @down.add(grip) }

// The window hears a release wherever it happens. One in another window is never reported.
task note_releases {
  window.on_keyup(event => _ = @down.swap_remove(:key(event.key)))
  window.on_pointerup(event => _ = @down.swap_remove(:pointer(event.pointer_id)))
  window.on_pointercancel(event => _ = @down.swap_remove(:pointer(event.pointer_id)))
  loop {
    await Window.wait_for(["blur", "visibilitychange"])
    @down = Set<Grip>()
  }
}
