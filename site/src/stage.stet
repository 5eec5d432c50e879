// The canvas, and the loop that paints it.
import browser
import ./frames
import ./game
import ./levels/level { Level }
import ./picture/camera { Camera }
import ./picture/scene { Backdrop }

// The browser has taken its graphics away, and hasn't given them back yet.
pub var is_picture_lost = false

// A reset of the browser's graphics leaves every canvas blank, and that includes the backdrop's.
var is_backdrop_wiped = false

pub view Stage() {
  <canvas role="img" aria-label="The burrow" on.mount={await paint(element)}></canvas>
}

fn paint(canvas: HTMLCanvasElement) {
  pen = canvas.get_context("2d") else return
  canvas.on_contextlost(_ => {
    @is_picture_lost = true
    frames.pause()
  })

  canvas.on_contextrestored(_ => {
    @is_backdrop_wiped = true
    @is_picture_lost = false
  })

  var backdrop: Backdrop? = none
  var last_frame = await Window.next_frame()
  var seconds = 0.0, had_ended = false
  loop {
    now = await Window.next_frame()
    if game.phase != :paused { seconds += (now - last_frame) / 1000.0 }
    last_frame = now

    // An ending is timed from the moment that the chase is over.
    has_ended = game.chase.outcome is not none
    if has_ended and not had_ended { seconds = 0.0 }
    had_ended = has_ended

    if @is_backdrop_wiped { backdrop = none }
    @is_backdrop_wiped = false
    backdrop = fitted(canvas, game.level, backdrop)
    if backdrop is some(ready) { scene.draw(pen, ready, game.level, game.chase, seconds) }
  }
}

// Keeps the canvas sharp at its size on the page, and gives a backdrop that suits it and the level.
fn fitted(canvas: HTMLCanvasElement, level: Level, take current: Backdrop?) -> Backdrop? {
  (width, height) = (F64(canvas.client_width), F64(canvas.client_height))
  if width == 0.0 or height == 0.0 { return none }
  sharpness = min(window.device_pixel_ratio, 2.0)
  camera = if game.is_card_folded { Camera.whole(width, height) } else { Camera(width, height) }
  density = camera.scale * sharpness
  if current is some(it)
      and (it.name, it.camera, it.density) == (level.plan.name, camera, density) {
    return current
  }

  canvas.width = (width * sharpness).round()
  canvas.height = (height * sharpness).round()
  fresh = Backdrop(level, camera, density)
  watch_backdrop(fresh.canvas)
  fresh
}

// The browser can also take the backdrop's pixels alone.
action watch_backdrop(canvas: HTMLCanvasElement) {
  restart if running

  _ = await canvas.next_contextlost()
  @is_backdrop_wiped = true
  frames.pause()
}
