// A line of advice above the burrow.
import ./game
import ./rules/outlook { Advice, advice }

pub view Coach() {
  live now = advice(game.chase)

  <p class="coach {tone(@now)}" role="status">{words(@now)}</p>
}

fn words(advice: Advice) -> Text {
  match advice {
    :let_go(stretch) => "Let go! Stretch {stretch} is about to snap."
    :weak_stretch_next(stretch) => "Let go! Stretch {stretch} is weak, and it's next off the reel."
    :wedged => "The boot won't come out backward. Let the marmot run."
    :reel_nearly_empty => "The reel is nearly empty!"
    :dead_end => "A dead end. Haul it back past the fork, but stay under the red line."
    :den => "It's making for its den! Haul it back past the fork."
    :exit => "That's the way out. Let it run!"
    :fork(:bolt) => "The lace is tight, so it will bolt straight on."
    :fork(:dive) => "It's fresh and the lace is slack, so it will take the lowest way."
    :fork(:climb) => "It's winded and the lace is slack, so it will take the highest way."
  }
}

table tone(advice: Advice) -> Literal {
  :fork(:bolt)                        => "bolt"
  :fork(:dive)                        => "dive"
  :fork(:climb) or :exit              => "climb"
  :let_go(_) or :weak_stretch_next(_) => "alarm"
  :den or :reel_nearly_empty          => "alarm"
  :wedged or :dead_end                => "note"
}
