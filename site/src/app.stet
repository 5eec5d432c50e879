// Reeling In the Marmot: a game about getting a boot back by its lace.
import ./coach { Coach }
import ./controls { Grippable }
import ./dashboard { Dashboard }
import ./game
import ./stage { Stage }

view Page() {
  <main
    class="game dark"
    on.keydown={controls.press_key(event)}
    on.keyup={controls.release_key(event)}
  >
    <header><h1>"Reeling In the Marmot"</h1></header>
    <div class="stage">
      <Grippable class="scene"><Stage/></Grippable>
      if game.phase == :playing { <Coach/> }
    </div>
    <Dashboard/>
  </main>
}
