fn worn_stretches(lace: Lace) -> List<(Int, Int)> {
  var worn = List<(Int, Int)>()
  for stretch in 1..=stretch_count {
    if lace.wear_on(stretch) > 0 { worn.push((stretch, lace.wear_on(stretch))) }
  }

  worn
}

test "each rock frays the stretch that's on it, and no other" {
  var lace = Lace()
  lace.fray([0, 9_999, 10_000, 239_999], 7)
  expect worn_stretches(lace) == [(1, 14), (2, 7), (24, 7)]
}

test "a stretch that's worn through holds nothing" {
  var lace = Lace()
  lace.fray([25_000], 99_999)
  expect lace.holds(3) == 0 and lace.holds(4) == 10_000
}

test "a weak spot doesn't count while it's on the reel" {
  var lace = Lace()
  lace.fray([15_000], 1000)
  lace.fray([45_000], 6000)
  expect lace.weakest(40_001) == 5
  expect lace.weakest(40_000) == 2
  expect lace.weakest(each(0, 10_000)) == 1
}
