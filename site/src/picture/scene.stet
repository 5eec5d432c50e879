// Puts the picture together.
import browser
import ../geometry/vector { Vector }
import ../levels/level { Level }
import ../rules/chase { Chase }
import ../rules/outlook { advice }
import ./bootlace
import ./camera { Camera }
import ./earth
import ./finale
import ./hiker
import ./inset
import ./landscape
import ./pen { Pen, label }
import ./signposts { signs_ahead }
import ./signs
import ./strands
import ./thief

// All that stands still in a level. It's painted once, and then copied into every frame.
pub data Backdrop { name: Text, camera: Camera, density: F64, canvas: HTMLCanvasElement }

// `density` is the canvas's pixels for each of the world's.
pub fn Backdrop.new(level: Level, camera: Camera, density: F64) -> Backdrop {
  (corner, size) = (camera.reach_corner(), camera.reach())
  canvas = document.create_element("canvas")
  canvas.width = (size.x * density).ceil()
  canvas.height = (size.y * density).ceil()
  pen = canvas.get_context("2d") else panic("a new canvas has a 2D context")
  look_from(pen, corner, density)

  landscape.draw_distance(pen, corner, size, level.plan.scenery)
  landscape.draw_pines(pen, level, corner.x, corner.x + size.x, level.plan.scenery)
  pen.save()
  earth.draw_soil(pen, level, corner, size)
  earth.draw_burrow(pen, level)
  pen.restore()
  landscape.draw_meadow(pen, level, corner.x, corner.x + size.x)
  earth.draw_openings(pen, level)
  Backdrop { name: level.plan.name, camera, density, canvas }
}

fn look_from(pen: Pen, corner: Vector, density: F64) {
  pen.set_transform(density, 0, 0, density, -corner.x * density, -corner.y * density)
}

// `seconds` keeps the small movements going. Once the chase is over, it's the time since then.
pub fn draw(pen: Pen, backdrop: Backdrop, level: Level, chase: Chase, seconds: F64) {
  corner = backdrop.camera.corner_for(finale.focus(level, chase, seconds))
  offset = (backdrop.camera.reach_corner() - corner) * backdrop.density
  pen.reset_transform()
  pen.draw_image(backdrop.canvas, offset.x.round(), offset.y.round())
  look_from(pen, corner, backdrop.density)
  match chase.outcome {
    none => draw_chase(pen, level, chase, seconds)
    some(outcome) => finale.draw(pen, level, chase, outcome, seconds)
  }

  if chase.outcome is none and backdrop.camera.is_cropped() {
    look_from(pen, Vector {}, backdrop.density / backdrop.camera.scale)
    inset.draw(pen, backdrop.camera, level, chase)
  }
}

fn draw_chase(pen: Pen, level: Level, chase: Chase, seconds: F64) {
  // Whichever stretch a warning names, its number is written after the marmot is drawn.
  claim after thief.draw_running(_, _, _, _) returned _ {
    if advice(chase) is :let_go(stretch) | :weak_stretch_next(stretch) {
      label(words: "{stretch}") called
    }
  }

  // Every sign's words are written after the lace and its tags are drawn.
  spec posted = signs_ahead(level, chase)
  claim after bootlace.draw(_, _, _, _) returned _ {
    every sign in posted { label(words: sign.words, center: sign.center) called }
  }

  pose = hiker.reeling(chase)
  lace = strands.whole(chase, hiker.stand(level) + pose.hands)
  signs.draw_arrows(pen, level, chase, seconds)
  bootlace.draw(pen, level, chase, lace)
  bootlace.draw_rubbing(pen, level, chase, seconds)
  signs.draw(pen, level, chase)
  thief.draw_running(pen, level, chase, seconds)
  hiker.draw(pen, level, chase, pose)
  bootlace.draw_warning(pen, level, chase, lace)
}
