// The title, the choice of burrows, the clock and the buttons.
import ./game
import ./levels/plans { plans }
import ./words { seconds }

pub view TopBar() {
  <header>
    <h1>"Reeling In the Marmot"</h1>
    <nav aria-label="Burrows">
      for number, plan in plans key number {
        <button
          class="plain"
          aria-label="Burrow {number + 1}: {plan.name}"
          aria-pressed={number == game.number}
          on.click={game.open(number)}
        >
          <b>{number + 1}</b>
        </button>
      }
    </nav>
    <p class="clock" role="timer">{seconds(game.chase.ticks)}</p>
  </header>
}
