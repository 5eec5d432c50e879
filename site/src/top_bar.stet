// The title, the choice of burrows, the clock and the buttons.
import ./game
import ./levels/plans { plans }
import ./stars { star_row }
import ./words { seconds }

pub view TopBar() {
  <header>
    <h1>"Reeling In the Marmot"</h1>
    <nav aria-label="Burrows">
      for number, plan in plans key number {
        stars = game.best_in(plan)?.stars else 0
        <button
          class="plain"
          aria-label="Burrow {number + 1}: {plan.name}"
          aria-description="{stars} of 3 stars"
          aria-pressed={number == game.number}
          on.click={game.open(number)}
        >
          <b>{number + 1}</b>
          <small class.won={stars > 0} aria-hidden="true">{star_row(stars)}</small>
        </button>
      }
    </nav>
    <p class="clock" role="timer">{seconds(game.chase.ticks)}</p>
  </header>
}
