import ./vector { xy }

test "a straight curve is measured along its line" {
  curve = Curve.through([xy(0.0, 0.0), xy(30.0, 40.0), xy(60.0, 80.0)])
  expect curve.length().is_near(100.0, 0.001)
  expect (curve.at(25.0) - xy(15.0, 20.0)).length() < 0.001
  expect curve.at(-5.0) == xy(0.0, 0.0) and curve.at(500.0) == xy(60.0, 80.0)
}

test "a bent curve passes through its waypoints, and is followed at an even speed" {
  curve = Curve.through([xy(0.0, 0.0), xy(100.0, 0.0), xy(100.0, 100.0)])
  expect (curve.at(curve.length() / 2.0) - xy(100.0, 0.0)).length() < 0.001
  for distance in 0..200 {
    expect (curve.at(F64(distance + 1)) - curve.at(F64(distance))).length().is_near(1.0, 0.02)
  }
}
