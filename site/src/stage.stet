// The canvas, and the loop that paints it.
import browser
import ./game
import ./levels/level { Level }
import ./picture/camera { Camera }
import ./picture/scene { Backdrop }
import ./rules/burrow { ticks_per_second }

pub view Stage() {
  <canvas role="img" aria-label="The burrow" on.mount={await paint(element)}></canvas>
}

fn paint(canvas: HTMLCanvasElement) {
  pen = canvas.get_context("2d") else return
  var backdrop: Backdrop? = none
  var ended_at = 0.0
  loop {
    now = (await Window.next_frame()) / 1000.0
    if game.chase.outcome is none { ended_at = now }
    seconds = if game.chase.outcome is none {
      F64(game.chase.ticks) / F64(ticks_per_second)
    } else {
      now - ended_at
    }

    backdrop = fitted(canvas, game.level, backdrop)
    if backdrop is some(ready) { scene.draw(pen, ready, game.level, game.chase, seconds) }
  }
}

// Keeps the canvas sharp at its size on the page, and gives a backdrop that suits it and the level.
fn fitted(canvas: HTMLCanvasElement, level: Level, take current: Backdrop?) -> Backdrop? {
  (width, height) = (F64(canvas.client_width), F64(canvas.client_height))
  if width == 0.0 or height == 0.0 { return none }
  sharpness = min(window.device_pixel_ratio, 2.0)
  camera = Camera(width, height)
  density = camera.scale * sharpness
  if current is some(it)
      and (it.name, it.camera, it.density) == (level.plan.name, camera, density) {
    return current
  }

  canvas.width = (width * sharpness).round()
  canvas.height = (height * sharpness).round()
  Backdrop(level, camera, density)
}
