// After "Next burrow" in a hike, the chase waits for a lull in the player's presses. Otherwise one
// who's still pumping would start it, and so skip the patches.
import browser
import ./game { Grip }

const quiet_time = 700ms

// The keys and pointers that are down on anything that could start a chase.
var held = Set<Grip>()

pub live is_awaited = wait_for_quiet.running

action wait_for_quiet() {
  restart if running

  await until @held.is_empty()
  await sleep(quiet_time)
}

pub fn start_waiting() { wait_for_quiet() }
pub fn stop_waiting() { wait_for_quiet.stop() }

pub fn note_press(grip: Grip) {
  @held.add(grip)
  if @is_awaited { wait_for_quiet() }
}

// The window hears a release wherever it happens. One in another window is never reported.
task note_releases {
  window.on_keyup(event => _ = @held.swap_remove(:key(event.key)))
  window.on_pointerup(event => _ = @held.swap_remove(:pointer(event.pointer_id)))
  window.on_pointercancel(event => _ = @held.swap_remove(:pointer(event.pointer_id)))
  loop {
    await Window.wait_for(["blur", "visibilitychange"])
    @held = Set<Grip>()
  }
}
