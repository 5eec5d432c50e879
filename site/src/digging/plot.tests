// An entrance that leads to a fork at (400, 400), and a level way on from there.
fn started() -> Plot {
  var plot = Plot([(0, 150), (1280, 150)])
  expect plot.add(Passage { through: [(140, 150), (170, 270), (270, 380), (400, 400)] })
  expect plot.add(Passage { through: [(400, 400), (500, 400), (600, 400), (700, 400), (800, 400)] })
  plot
}

fn fits(take passage: Passage) -> Bool {
  var plot = started()
  is_added = plot.add(passage)
  expect plot.passages.size == if is_added { 3 } else { 2 }
  is_added
}

test "tunnels may fork and join, but not cross or run side by side" {
  expect fits(Passage { through: [(400, 400), (470, 490), (600, 530), (730, 490), (800, 400)] })
  expect not fits(Passage { through: [(400, 400), (500, 440), (600, 455), (700, 440), (800, 400)] })
  expect not fits(Passage { through: [(600, 280), (600, 360), (600, 440), (600, 520)] })
}

test "a den and its sign need more room than a dead end" {
  through: List<(Int, Int)> = [(400, 400), (450, 470), (530, 500), (620, 500)]
  expect fits(Passage { through, ending: :dead_end })
  expect not fits(Passage { through, ending: :den })
}

test "only an exit comes to the surface, and nothing leaves the picture or doubles back" {
  through: List<(Int, Int)> = [(800, 400), (860, 330), (890, 240), (900, 150)]
  expect fits(Passage { through, ending: :exit }) and not fits(Passage { through })
  expect not fits(Passage { through: [(800, 400), (880, 500), (940, 610)] })
  expect not fits(Passage { through: [(800, 400), (1000, 400), (1260, 400)] })
  expect not fits(Passage { through: [(800, 400), (1000, 400), (980, 520)] })
}
