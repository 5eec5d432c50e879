// Which part of the world the canvas shows.
import ../geometry/vector { Vector, xy }
import ../levels/level { world_height, world_width }

// Any smaller than this and the signs can't be read, so the camera moves in and follows the marmot.
const smallest_scale = 0.6

// `size` is how much of the world is in view, and `scale` is the screen's pixels for each of the
// world's.
pub data Camera { size: Vector, scale: F64 }

pub fn Camera.new(width: F64, height: F64) -> Camera {
  whole = Camera.whole(width, height)
  if whole.scale >= smallest_scale { return whole }
  scale = (height / world_height).clamp(smallest_scale, 0.8)
  Camera { size: xy(width, height) / scale, scale }
}

// Shows all of the world, however small that makes it.
pub fn Camera.whole(width: F64, height: F64) -> Camera {
  scale = min(width / world_width, height / world_height)
  Camera { size: xy(width, height) / scale, scale }
}

pub fn Camera.is_cropped(self) -> Bool {
  @size.x < world_width - 1.0 or @size.y < world_height - 1.0
}

// The size of everything that can come into view, which is the world and any margin around it.
pub fn Camera.reach(self) -> Vector { xy(max(@size.x, world_width), max(@size.y, world_height)) }

// The top left of all that. Most of any spare height goes to the sky.
pub fn Camera.reach_corner(self) -> Vector {
  xy((world_width - @reach().x) / 2.0, (world_height - @reach().y) * 0.7)
}

// The top left of the view that best shows a point.
pub fn Camera.corner_for(self, focus: Vector) -> Vector {
  least = @reach_corner()
  most = least + (@reach() - @size)
  wanted = focus - @size / 2.0
  xy(wanted.x.clamp(least.x, most.x), wanted.y.clamp(least.y, most.y))
}
