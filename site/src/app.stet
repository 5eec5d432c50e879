// Reeling In the Marmot: a game about getting a boot back by its lace.
import widgets/tooltips { Tooltips }
import ./cards
import ./coach { Coach }
import ./controls { Grippable }
import ./dashboard { Dashboard }
import ./game
import ./help { Help }
import ./keeper
import ./opening  // Nothing calls it. Its task starts with the page.
import ./presses
import ./speaker { Speaker, WebAudio }
import ./stage { Stage }
import ./top_bar { TopBar }

with Speaker = WebAudio {}

// A handler that went around `presses.perform` could act on a hike that another tab has moved on.
claim before game.play() { keeper.catch_up() returned false }
claim before game.toggle_pick(_) { keeper.catch_up() returned false }
claim before game.show_hike(_) { keeper.catch_up() returned false }
claim before keeper.forget() { keeper.catch_up() returned false }

view Page() {
  <main
    class="game dark"
    class.patching={game.picks is not none}
    on.keydown={controls.press_key(event)}
    on.keyup={controls.release_key(event)}
  >
    <TopBar/>
    <div class="stage">
      <Grippable class="scene"><Stage/></Grippable>
      match game.phase {
        :ready => <cards.Foldable><cards.Briefing/></cards.Foldable>
        :playing => <Coach/>
        :paused => <cards.Foldable><cards.Paused/></cards.Foldable>
        :finale => {}
        :over => if game.chase.outcome is some(outcome) { <cards.Result outcome={outcome}/> }
      }
    </div>
    <Dashboard/>
    if presses.shows_help { <Help on.close={presses.close_help()}/> }
    <Tooltips/>
  </main>
}
