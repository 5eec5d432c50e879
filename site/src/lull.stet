// After "Next burrow" in a hike, the chase waits for a lull in the player's presses. Otherwise one
// who's still pumping would start it, and so skip the patches.
import ./grips { Grip }

const quiet_time = 700ms

pub live is_awaited = wait_for_quiet.running

action wait_for_quiet() {
  restart if running

  await until not grips.is_any_down
  await sleep(quiet_time)
}

pub fn start_waiting() { wait_for_quiet() }
pub fn stop_waiting() { wait_for_quiet.stop() }

pub fn note_press(grip: Grip) {
  grips.note_down(grip)
  if @is_awaited { wait_for_quiet() }
}
