import ./samples { hike_after, holding, trident, win_leaving }

fn next_chase(hike: Hike) -> Chase { Chase(trident(), lace: hike.patched_lace()) }

test "the three most worn start out picked, and one can be swapped for another that's worn" {
  var hike = hike_after(1, holds: [66, 85, 73, 85, 91])
  expect hike.picks.sorted() == [1, 2, 3]
  expect hike.toggle(4) is some(:no_patch_left)
  expect hike.toggle(2) is none
  expect hike.toggle(9) is some(:no_wear)
  expect hike.toggle(5) is none

  chase = next_chase(hike)
  expect holding(chase.lace) == [100, 85, 100, 85] + List.filled(20, 100)
  expect (chase.limit(), chase.marmot.strength, chase.tension) == (8500, 10_000, 0)
}

test "with every pick taken back nothing is patched, and the patches aren't saved up" {
  var hike = hike_after(1, holds: [66, 85, 73, 85, 91])
  for stretch in 1..=3 { expect hike.toggle(stretch) is none }
  chase = next_chase(hike)
  expect holding(chase.lace)[..6] == [66, 85, 73, 85, 91, 100] and chase.limit() == 6600

  hike.add_win(win_leaving([], lace: chase.lace))
  expect hike.picks.sorted() == [1, 2, 3]
  expect hike.toggle(4) is some(:no_patch_left)
}

test "a lace with fewer than three worn stretches has just those picked" {
  expect hike_after(1, holds: []).picks.is_empty()
  expect hike_after(1, holds: [100, 99, 100, 0]).picks.sorted() == [2, 4]
}

// With so few values, stretches often tie and picks often repeat.
type Tens = Int where 7 <= it <= 10
type Near = Int where 1 <= it <= 7

test "through a whole hike, the lace agrees with a plain list" (
  turns: [([Tens; 6], List<Near>); 4],
) {
  var hike = Hike(1), model = List.filled(24, 100)
  for (tens, presses) in turns {
    hike.add_win(win_leaving(tens.map(it => it * 10), lace: hike.patched_lace()))
    for i, left in tens { model[i] = min(model[i], left * 10) }

    var picked =
      List.filled_by(24, i => i).filter(i => model[i] < 100).sorted_by(i => (model[i], i))
    picked.truncate(3)
    for stretch in presses {
      _ = hike.toggle(stretch)
      if picked.has(stretch - 1) {
        picked.retain(i => i != stretch - 1)
      } else if picked.size < 3 and model[stretch - 1] < 100 {
        picked.push(stretch - 1)
      }
    }

    expect holding(hike.lace) == model
    for i in picked { model[i] = 100 }
    expect holding(next_chase(hike).lace) == model
  }
}

expect [1, 998, 999].map(number => Hike(number).next_number()) == [2, 999, 1]

test "a hike's number is a whole number from 1 to 999" {
  expect ["1", " 412 ", "007", "999"].filter_map(parse_number) == [1, 412, 7, 999]
  typed = each("0", "1000", "2.5", "r m h", "", " ", "-1", "1e2", "4 2", "99999999999999999999999")
  expect parse_number(typed) is none
}
