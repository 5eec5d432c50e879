// The rules of the game, in a dialog.
import widgets/dialog
import widgets/shortcuts
import ./controls

pub view Help(on.close) {
  <dialog.Dialog class="help" aria-label="How to play" on.close={on.close()}>
    <h2 tabindex="-1" autofocus>"How to play"</h2>
    <p>
      "Hold Space, the button or anywhere on the picture to reel in, and let go to give slack. "
      "Steer the marmot out of an exit before it gets to a den."
    </p>
    <h3>"At a fork"</h3>
    <dl class="urges">
      <dt class="bolt">"tight"</dt>
      <dd>"It turns away from the pull, and bolts straight on."</dd>
      <dt class="dive">"slack, fresh"</dt>
      <dd>"It takes the lowest way."</dd>
      <dt class="climb">"slack, winded"</dt>
      <dd>"It takes the highest way, for air."</dd>
    </dl>
    <h3>"The marmot"</h3>
    <p>
      "Sprinting against the lace tires it, and resting on a slack lace revives it. "
      "It's easy to haul back while it rests, but watch for the “!” before it sprints again."
    </p>
    <h3>"The lace"</h3>
    <p>
      "A rock frays the stretch that's on it, and faster the tighter you pull. "
      "A stretch snaps if the tension goes past what it holds, so ease off while a weak one "
      "crosses a rock. Stretches that are back on the reel are safe until they come out again."
    </p>
    <h3>"Hikes"</h3>
    <p>
      "A hike is five new burrows on one lace, and any loss ends it. Between chases you can patch "
      "three stretches. Pick them under the picture, with a click, a tap, or Tab and Enter."
    </p>
    <p>
      "From its first win on, the browser keeps your hike, so you can reload or come back later "
      "and carry on. Time away doesn't count. The hike is forgotten when it's finished or lost, "
      "or if you leave it by R, “Start again”, “Hike” or one of the seven burrows."
    </p>
    <div class="wide-only"><shortcuts.Sheet commands={controls.commands}/></div>
    <footer><button class="primary" on.click={on.close()}>"Got it"</button></footer>
  </dialog.Dialog>
}
