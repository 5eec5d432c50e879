test "a large window shows the whole world, wherever the marmot is" {
  camera = Camera(1920.0, 640.0)
  expect camera.scale == 1.0
  expect camera.corner_for(xy(each(0.0, 1280.0), 300.0)) == xy(-320.0, 0.0)
}

test "a small window follows the marmot as far as the world's edges" {
  camera = Camera(400.0, 512.0)
  expect camera.scale == 0.8
  expect camera.corner_for(xy(100.0, 300.0)) == xy(0.0, 0.0)
  expect camera.corner_for(xy(700.0, 300.0)) == xy(450.0, 0.0)
  expect camera.corner_for(xy(1200.0, 600.0)) == xy(780.0, 0.0)
}
