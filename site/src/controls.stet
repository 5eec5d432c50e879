// The ways to hold the reel.
import ./game

// Space works wherever the focus is, so that a click on some other button can't take it away.
pub fn press_key(event: KeyEvent) {
  if event.key != " " { return }
  event.prevent_default()
  if not event.repeat { game.hold(:key(event.key)) }
}

pub fn release_key(event: KeyEvent) {
  if event.key == " " { event.prevent_default() }
  game.let_go(:key(event.key))
}

// An area that reels in while it's pressed. With a handler for moves, it hears the pointer lift
// even if that has strayed outside it.
pub view Grippable(children: view(), ...div) {
  <div
    ...
    on.pointerdown={if event.button == 0 { game.hold(:pointer(event.id)) }}
    on.pointermove={}
    on.pointerup={game.let_go(:pointer(event.id))}
    on.pointercancel={game.let_go(:pointer(event.id))}
    on.contextmenu={event.prevent_default()}
    style.touch-action="none"
  >
    children()
  </div>
}
