// Runs the chase a frame at a time, until it's paused or over, and then has it saved.
import ./cues { cues_between }
import ./game
import ./grips
import ./keeper
import ./rules/burrow { ticks_per_second }
import ./rules/score { Best }
import ./saves
import ./sound

const tick_ms = 1000.0 / F64(ticks_per_second)

// After a stall, the game slows down and doesn't leap ahead of the player.
const longest_frame_ms = 100.0

// The rules go in whole ticks, so a chase plays out the same way at any frame rate.
task run_chase {
  run while game.phase == :playing

  var last_frame = await Window.next_frame()
  var unspent_ms = 0.0
  while game.chase.outcome is none {
    now = await Window.next_frame()
    unspent_ms += min(now - last_frame, longest_frame_ms)
    last_frame = now
    ticks = (unspent_ms / tick_ms).floor()
    unspent_ms -= ticks * tick_ms
    advance(ticks.to_int_clamped())
  }

  game.end_chase()
  if game.chase.is_won() { record_win() }
  keeper.keep_hike()
}

fn advance(ticks: Int) {
  before = copy game.chase
  game.advance(ticks)
  for cue in cues_between(before, game.chase) { sound.play(cue, game.chase.tension) }
}

fn record_win() {
  if game.outing is :hike(hike) { saves.add_hike(hike) }

  goals = game.level.plan.goals else return
  win = Best { stars: goals.stars(game.chase), ticks: Size(game.chase.ticks) }
  saves.add_win(game.level.plan.name, win)
}

// Lets go of the reel, and stops any chase that's running.
pub fn pause() {
  grips.drop_reel()
  if game.phase != :playing { return }
  game.pause()
  keeper.keep_hike()
}
