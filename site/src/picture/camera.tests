test "a large window shows the whole world, wherever the marmot is" {
  camera = Camera(1920.0, 640.0)
  expect camera.scale == 1.0
  expect camera.corner_for(xy(each(0.0, 1280.0), 300.0)) == xy(-320.0, 0.0)
}

test "a small window follows the marmot as far as the world's edges" {
  camera = Camera(400.0, 512.0)
  expect camera.scale == 0.8
  expect camera.corner_for(xy(100.0, 300.0)) == xy(0.0, 0.0)
  expect camera.corner_for(xy(700.0, 300.0)) == xy(450.0, 0.0)
  expect camera.corner_for(xy(1200.0, 600.0)) == xy(780.0, 0.0)
}

type Width = Int where 200 <= it <= 4000
type Height = Int where 160 <= it <= 2200

test "a picture of any size either shows all of the world or calls for the map" (
  width: Width,
  height: Height,
) {
  camera = Camera(F64(width), F64(height))
  near = camera.corner_for(xy(0.0, 0.0))
  far = near + camera.size
  shows_all = near.x <= 0.0 and near.y <= 0.0 and far.x >= 1279.0 and far.y >= 639.0
  expect camera.is_cropped() != shows_all
}

test "a picture of any size can show all of the world" (width: Width, height: Height) {
  camera = Camera.whole(F64(width), F64(height))
  near = camera.corner_for(xy(each(0.0, 1280.0), each(0.0, 640.0)))
  far = near + xy(F64(width), F64(height)) / camera.scale
  expect near.x < 1.0 and near.y < 1.0 and far.x > 1279.0 and far.y > 639.0
  expect not camera.is_cropped()
}
