// The cards that come before and after a chase. They sit in the sky, and leave the burrow in view.
import ./game
import ./hike_field { HikeField }
import ./levels/plans { plans }
import ./lull
import ./presses { Press }
import ./rules/burrow { point }
import ./rules/chase { Outcome }
import ./rules/hike { Hike, HikeNumber, burrows_per_hike, hike_count }
import ./rules/lace { Stretch }
import ./rules/logbook { Entry }
import ./rules/score { lace_left }
import ./saves
import ./stars { GoalList }
import ./trailhead
import ./words { seconds }

view Card(title: Str, children: view()) {
  <section class="notice" aria-label={title}>
    <h2>{title}</h2>
    children()
  </section>
}

// The button stays put, so that a second press can't land on the picture and start the clock.
pub view Foldable(children: view()) {
  <button class="fold" class.folded={game.is_card_folded} on.click={presses.perform(:fold_card)}>
    if game.is_card_folded { "Show card" } else { "See burrow" }
  </button>
  if not game.is_card_folded { children() }
}

pub view Briefing() {
  match game.outing {
    :burrow(number) => <Card title="{number + 1}. {game.level.plan.name}">
      <p>{game.level.plan.hint}</p>
      <GoalList/>
      <Onward press={:start}>"Start"</Onward>
    </Card>
    :hike(hike) => <HikeBriefing hike={hike}/>
  }
}

view HikeBriefing(hike: Hike) {
  <Card title={game.level.plan.name}>
    if hike.wins == 0 {
      <Trailhead number={hike.number}/>
    } else {
      <p><Welcome/>"Pick up to three worn stretches below. A patch makes one new."</p>
      <p class="picks" role="status">{picked(hike.picks)}</p>
    }
    <Onward press={:start}>"Start"</Onward>
  </Card>
}

// This begins a paragraph, since a small screen has little room for another.
view Welcome() {
  if game.is_back { <b class="welcome">"Welcome back"</b> ". " }
}

fn picked(picks: [Stretch]) -> Text {
  if picks.is_empty() { return "Nothing is picked" }
  "Picked: {picks.sorted().map(stretch => "{stretch}").join(", ")}"
}

view Trailhead(number: HikeNumber) {
  if trailhead.is_refused {
    <p class="refusal" role="alert">"Type a whole number from 1 to {hike_count}."</p>
  } else {
    <p>{game.level.plan.hint}</p>
  }
  <div class="choice">
    <HikeField/>
    <p class="record">{record(saves.logbook.entry(number))}</p>
  </div>
}

fn record(best: Entry) -> Text {
  if best.wins == 0 { return "No burrows won yet" }
  time = best.ticks.map(ticks => ", in {seconds(ticks)}") else ""
  "Best: {best.wins.with_noun("burrow", "burrows")}{time}"
}

// A card's only button. While it's unavailable, it still has to keep the focus and hear presses.
view Onward(press: Press, children: view()) {
  <div class="buttons">
    <button
      id="onward"
      class="primary"
      autofocus
      aria-disabled={lull.is_awaited}
      on.pointerdown={if event.button == 0 { lull.note_press(:pointer(event.id)) }}
      on.click={presses.perform(press)}
    >
      children()
    </button>
  </div>
}

pub view Paused() {
  <Card title="Paused">
    <p><Welcome/>{game.level.plan.hint}</p>
    if game.outing is :hike(_) { <p class="whereabouts">{game.level.plan.name}</p> }
    <Onward press={:start}>"Resume"</Onward>
  </Card>
}

pub view Result(outcome: Outcome) {
  match game.outing {
    :burrow(number) => <Card title={headline(outcome)}>
      <p role="status">{story(outcome)}</p>
      if outcome == :boot_back { <GoalList/> }
      <div class="buttons"><ResultButtons number={number} is_won={outcome == :boot_back}/></div>
    </Card>
    :hike(hike) => <HikeResult hike={hike} outcome={outcome}/>
  }
}

view ResultButtons(number: Int, is_won: Bool) {
  if is_won and number + 1 < plans.size {
    <button class="primary" autofocus on.click={presses.perform(:open_burrow(number + 1))}>
      "Next burrow"
    </button>
    <button on.click={presses.perform(:restart)}>"Play again"</button>
  } else {
    <button class="primary" autofocus on.click={presses.perform(:restart)}>
      if is_won { "Play again" } else { "Try again" }
    </button>
  }
}

view HikeResult(hike: Hike, outcome: Outcome) {
  <Card title={if hike.is_finished() { "Hike finished" } else { headline(outcome) }}>
    <p role="status">
      if hike.is_finished() {
        "The five chases took {seconds(hike.ticks)} in all."
      } else {
        {story(outcome)}
      }
    </p>
    <p class="whereabouts">"{game.level.plan.name}. You won {hike.wins} of {burrows_per_hike}."</p>
    if hike.is_finished() {
      <Onward press={:open_hike(hike.next_number())}>"Next hike"</Onward>
    } else if outcome == :boot_back {
      <Onward press={:next_burrow}>"Next burrow"</Onward>
    } else {
      <Onward press={:restart}>"Try again"</Onward>
    }
  </Card>
}

table headline(outcome: Outcome) -> Str {
  :boot_back   => "You got your boot back!"
  :snapped(_)  => "Snap!"
  :reached_den => "Your boot is now a pillow"
  :out_of_lace => "Out of lace"
  :stuck       => "Stuck for good"
}

fn story(outcome: Outcome) -> Text {
  match outcome {
    :boot_back => "The marmot gave it up after {seconds(game.chase.ticks)}. Your weakest stretch holds {lace_left(game.chase)}."
    :snapped(stretch) => {
      holds = game.chase.lace.holds(stretch) / point
      "Stretch {stretch} could hold {holds}, and the tension went past that. Reel in short pulls, and let go before the red line."
    }
    :reached_den => "The marmot got home. The signs at each fork show what it takes to turn it."
    :out_of_lace => "The last stretch ran off the reel. Try for a shorter way out."
    :stuck => "The lace is too frayed to haul the marmot out."
  }
}
