fn after(take marmot: Marmot, ticks: Int, tension: Tension) -> Marmot {
  for _ in 0..ticks { marmot.live(tension) }
  marmot
}

fn sprinter(strength: Strength) -> Marmot {
  Marmot { strength, mood: :sprinting, ticks_left: 1000 }
}

test "it braces, sprints, rests and braces again" {
  moods = [59, 60, 399, 400, 529, 530].map(ticks => after(Marmot {}, ticks, 0).mood)
  expect moods == [:bracing, :sprinting, :sprinting, :resting, :resting, :bracing]
}

test "a second's sprint costs it 1 point on a slack lace, and 13 against a tension of 60" {
  expect after(sprinter(10_000), 100, 0).strength == 9_900
  expect after(sprinter(10_000), 100, 6_000).strength == 8_700
}

test "a rest revives it only while the lace is slack" {
  resting = Marmot { strength: 5_000, mood: :resting, ticks_left: 1000 }
  expect after(resting, 100, 2_999).strength == 5_700
  expect after(resting, 100, 3_000).strength == 4_800
}

test "a tight lace slows it, but even a spent marmot can get through a fork on one" (
  strength: Strength,
) {
  expect sprinter(strength).pace(0) > sprinter(strength).pace(tight_from) > 0
}

test "steady reeling hauls back a resting marmot, however strong it is" (strength: Strength) {
  marmot = Marmot { strength, mood: :resting }
  var tension: Tension = 0
  for _ in 0..300 { tension = marmot.tension_after(tension, true) }
  expect marmot.pace(tension) < 0
}
