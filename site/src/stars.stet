// The stars that a burrow offers, and the ones that have been won.
import ./game
import ./rules/score { Stars }
import ./saves
import ./words { seconds }

pub fn star_row(stars: Stars) -> Text { "★".repeat(stars) + "☆".repeat(3 - stars) }

// Each goal lights up once this chase has been won with it.
pub view GoalList() {
  live is_won = game.chase.is_won()

  goals = game.level.plan.goals else return

  <div class="goals">
    <ul aria-label="Stars">
      <Goal is_met={@is_won}>"Boot back"</Goal>
      <Goal is_met={@is_won and goals.is_quick(game.chase)}>"Within {goals.seconds} s"</Goal>
      <Goal is_met={@is_won and goals.is_gentle(game.chase)}>
        "Weakest stretch {goals.lace} or more"
      </Goal>
    </ul>
    if saves.best_in(game.level.plan) is some(best) {
      <span class="best">"Best {seconds(best.ticks)}"</span>
    }
  </div>
}

view Goal(is_met: Bool, children: view()) {
  <li class.met={is_met}>
    if is_met { "★ " } else { "☆ " }
    children()
  </li>
}
