// The cards that come before and after a chase. They sit in the sky, and leave the burrow in view.
import ./game
import ./levels/plans { plans }
import ./rules/burrow { point }
import ./rules/chase { Outcome }
import ./rules/score { lace_left }
import ./stars { GoalList }
import ./words { seconds }

view Card(title: Str, children: view()) {
  <section class="notice" aria-label={title}>
    <h2>{title}</h2>
    children()
  </section>
}

// The button stays put, so that a second press can't land on the picture and start the clock.
pub view Foldable(children: view()) {
  <button class="fold" class.folded={game.is_card_folded} on.click={game.toggle_card()}>
    if game.is_card_folded { "Show card" } else { "See burrow" }
  </button>
  if not game.is_card_folded { children() }
}

pub view Briefing() {
  <Card title="{game.number + 1}. {game.level.plan.name}">
    <p>{game.level.plan.hint}</p>
    <GoalList/>
    <div class="buttons">
      <button class="primary" autofocus on.click={game.begin()}>"Start"</button>
    </div>
  </Card>
}

pub view Paused() {
  <Card title="Paused">
    <p>{game.level.plan.hint}</p>
    <div class="buttons">
      <button class="primary" autofocus on.click={game.begin()}>"Resume"</button>
    </div>
  </Card>
}

pub view Result(outcome: Outcome) {
  <Card title={headline(outcome)}>
    <p role="status">{story(outcome)}</p>
    if outcome == :boot_back { <GoalList/> }
    <div class="buttons"><ResultButtons is_won={outcome == :boot_back}/></div>
  </Card>
}

view ResultButtons(is_won: Bool) {
  if is_won and game.number + 1 < plans.size {
    <button class="primary" autofocus on.click={game.open(game.number + 1)}>"Next burrow"</button>
    <button on.click={game.open(game.number)}>"Play again"</button>
  } else {
    <button class="primary" autofocus on.click={game.open(game.number)}>
      if is_won { "Play again" } else { "Try again" }
    </button>
  }
}

table headline(outcome: Outcome) -> Str {
  :boot_back   => "You got your boot back!"
  :snapped(_)  => "Snap!"
  :reached_den => "Your boot is now a pillow"
  :out_of_lace => "Out of lace"
  :stuck       => "Stuck for good"
}

fn story(outcome: Outcome) -> Text {
  match outcome {
    :boot_back => "The marmot gave it up after {seconds(game.chase.ticks)}. Your weakest stretch holds {lace_left(game.chase)}."
    :snapped(stretch) => {
      holds = game.chase.lace.holds(stretch) / point
      "Stretch {stretch} could hold {holds}, and the tension went past that. Reel in short pulls, and let go before the red line."
    }
    :reached_den => "The marmot got home. The signs at each fork show what it takes to turn it."
    :out_of_lace => "The last stretch ran off the reel. Try for a shorter way out."
    :stuck => "The lace is too frayed to haul the marmot out."
  }
}
