// The title, the choice of burrows, the clock and the buttons.
import icons { Icon }
import ./game
import ./levels/plans { plans }
import ./presses { Press }
import ./saves
import ./sound
import ./stars { star_row }
import ./words { seconds }

pub view TopBar() {
  <header>
    <h1>"Reeling In the Marmot"</h1>
    <Burrows/>
    <Stopwatch/>
    <Tool press={:pause} label="Pause" keys="P" disabled={game.phase != :playing}>
      <Icon name={icons.pause}/>
    </Tool>
    <Tool press={:restart} label="Start again" keys="R"><Icon name={icons.rotate_ccw}/></Tool>
    <Tool press={:mute} label="Turn the sound {if sound.is_muted { "on" } else { "off" }}" keys="M">
      <Icon name={if sound.is_muted { icons.volume_x } else { icons.volume_2 }}/>
    </Tool>
    <Tool press={:help} label="How to play" keys="H">
      <Icon name={icons.circle_question_mark}/>
    </Tool>
  </header>
}

view Tool(press: Press, label: Str, keys: Str, children: view(), ...button) {
  <button
    ...
    class="ghost icon"
    aria-label={label}
    data-tip={label}
    data-tip-keys={keys}
    on.click={presses.perform(press)}
  >
    children()
  </button>
}

view Burrows() {
  <nav aria-label="Burrows">
    for number, plan in plans key number {
      stars = saves.best_in(plan)?.stars else 0
      <button
        class="plain"
        aria-label="Burrow {number + 1}: {plan.name}"
        aria-description="{stars} of 3 stars"
        aria-pressed={game.outing is :burrow(open) and open == number}
        on.click={presses.perform(:open_burrow(number))}
      >
        <b>{number + 1}</b>
        <small class.won={stars > 0} aria-hidden="true">{star_row(stars)}</small>
      </button>
    }
    <button
      class="plain hike"
      aria-pressed={game.outing is :hike(_)}
      on.click={presses.perform(:open_unfinished_hike)}
    >
      "Hike"
    </button>
  </nav>
}

view Stopwatch() {
  <p class="clock" role="timer">{seconds(game.chase.ticks)}</p>
}
