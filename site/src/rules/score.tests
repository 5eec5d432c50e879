import ./samples { tunnel }

// The marmot runs 200 pixels at 104 a second, once it has braced for 0.6 seconds. That takes it
// past a rock, which takes less than a point from each of two stretches.
fn easy_win() -> Chase {
  var chase = Chase([tunnel(0, 0, 1, length: 330, rocks: [150], ending: :exit)])
  while chase.outcome is none { chase.tick(false) }
  chase
}

test "a win earns a star, and another for each goal that it meets" {
  chase = easy_win()
  expect chase.ticks == 253 and lace_left(chase) == 99
  expect Goals { seconds: 3, lace: 99 }.stars(chase) == 3
  expect Goals { seconds: 2, lace: 99 }.stars(chase) == 2
  expect Goals { seconds: 3, lace: 100 }.stars(chase) == 2
  expect Goals { seconds: 2, lace: 100 }.stars(chase) == 1
}

test "the most stars and the best time are each kept" {
  var records = Records {}
  records.add("Porch", Best { stars: 3, ticks: 1900 })
  records.add("Sump", Best { stars: 1, ticks: 5000 })
  records.add("Porch", Best { stars: 2, ticks: 1700 })
  expect records.burrows.get("Porch") == Best { stars: 3, ticks: 1700 }
  expect records.burrows.get("Sump") == Best { stars: 1, ticks: 5000 }
}

test "merged records have the better stars and the better time from either" {
  var first = Records {}, second = Records {}
  first.add("Porch", Best { stars: 3, ticks: 1900 })
  second.add("Porch", Best { stars: 2, ticks: 1700 })
  second.add("Sump", Best { stars: 1, ticks: 5000 })
  both = each(first.merged(second), second.merged(first))
  expect both.burrows.size == 2 and both.burrows.get("Porch") == Best { stars: 3, ticks: 1700 }
  expect both.burrows.get("Sump") == Best { stars: 1, ticks: 5000 }
}
