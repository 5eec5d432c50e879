// The gauges under the picture.
import ./controls { Grippable }
import ./game
import ./patches
import ./picture/bootlace { wear_color }
import ./rules/burrow { point }
import ./rules/fork { tight_from, winded_below }
import ./rules/lace { Stretch, covers, is_out, stretch_count }
import ./rules/outlook { is_straining }

pub view Dashboard() {
  <footer class="dashboard" class.picking={game.picks is not none}>
    <StrengthGauge/>
    <TensionGauge/>
    <Grippable class="reel">
      <button
        class="primary"
        aria-pressed={game.is_reeling}
        on.keydown.enter.prevent={if not event.repeat { controls.hold(:key("Enter")) }}
      >
        "Hold to reel"
        <kbd class="wide-only" aria-hidden="true">"Space"</kbd>
      </button>
    </Grippable>
    <LaceStrip/>
  </footer>
}

view StrengthGauge() {
  live strength = game.chase.marmot.strength
  live is_winded = @strength < winded_below

  <section class="gauge strength" class.winded={@is_winded} aria-label="The marmot's strength">
    <p>
      <span>"Marmot " <b>{@strength / point}</b></span>
      <em>
        if @is_winded { "winded" } else { "fresh" }
      </em>
      <small>{game.chase.marmot.mood.name}</small>
    </p>
    <Bar amount={@strength} mark={winded_below}/>
  </section>
}

view TensionGauge() {
  live tension = game.chase.tension
  live limit = game.chase.limit()
  live is_tight = @tension >= tight_from

  <section
    class="gauge tension"
    class.tight={@is_tight}
    class.straining={is_straining(game.chase)}
    aria-label="The lace's tension"
  >
    <p>
      <span>"Tension " <b>{@tension / point}</b></span>
      <em>
        if @is_tight { "tight" } else { "slack" }
      </em>
      <small>
        <span class="wide-only">"snaps above "</span>
        <span class="narrow-only">"limit "</span>
        {@limit / point}
      </small>
    </p>
    <Bar amount={@tension} mark={tight_from} limit={@limit}/>
  </section>
}

// A bar is a hundred points long, so a point is one percent of it.
view Bar(amount: Int, mark: Int, limit: Int? = none) {
  <div class="bar">
    <div class="fill" style.width="{percent(amount)}%"></div>
    if limit is some(most) { <div class="beyond" style.left="{percent(most)}%"></div> }
    <div class="mark" style.left="{percent(mark)}%"></div>
  </div>
}

fn percent(force: Int) -> F64 { F64(force) / F64(point) }

// The strip runs the same way as the picture, with the hiker on the left and the boot on the right.
view LaceStrip() {
  live rocks = game.chase.trail.rocks_behind()
  live weakest = game.chase.weakest()

  <div class="lace">
    <small>"Reel"</small>
    <ol aria-label="What each stretch of the lace holds">
      for stretch in 1..=stretch_count {
        <StretchCell
          stretch={stretch}
          is_on_rock={@rocks.any(behind => covers(stretch, behind))}
          is_weakest={stretch == @weakest}
        />
      }
    </ol>
    <small>"Boot"</small>
    if game.picks is not none { <patches.Refused/> }
  </div>
}

view StretchCell(stretch: Stretch, is_on_rock: Bool, is_weakest: Bool) {
  live holds = game.chase.lace.holds(stretch) / point
  live color = wear_color(game.chase.lace.wear_on(stretch))

  <li
    class.out={is_out(stretch, game.chase.trail.length)}
    class.worn={@holds < 100}
    class.on-rock={is_on_rock}
    class.weakest={is_weakest and @holds < 90}
    aria-label="Stretch {stretch} holds {@holds}"
  >
    <i style.height="{@holds}%" style.background-color="hsl({@color.0} 100% {@color.1}%)"></i>
    if game.picks is some(picks) {
      <patches.Pick stretch={stretch} holds={@holds} is_picked={picks.has(stretch)}/>
    } else {
      <span>{stretch}</span>
    }
  </li>
}
