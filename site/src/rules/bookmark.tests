import json
import ./samples { hike_after, trident, win_leaving }

fn next_chase(hike: Hike) -> Chase { Chase(trident(rocks: [200]), lace: hike.patched_lace()) }

fn saved(hike: Hike, latest: Chase?) -> Text { json.encode(bookmark_for(hike, latest)) }

test "a hike is kept from its first win to its fourth" {
  expect [0, 1, 2, 3, 4, 5].filter(wins => bookmark_for(hike_after(wins), none) is not none)
    == [1, 2, 3, 4]
}

test "a win is kept without its chase, and a loss isn't kept" {
  hike = hike_after(2)
  expect bookmark_for(hike, win_leaving([])) is some(kept) and kept.chase is none

  var chase = next_chase(hike)
  is_reeling = each(false, true)
  while chase.outcome is none { chase.tick(is_reeling) }
  expect bookmark_for(hike, chase) is none
}

test "a chase that's saved and read back between presses goes as it would have" (holds: List<u8>) {
  hike = hike_after(1)
  var unbroken = next_chase(hike), reloaded = next_chase(hike)
  for i, ticks in holds {
    if unbroken.outcome is not none { break }
    kept = json.decode<Bookmark>(saved(hike, reloaded))
    expect kept.hike == hike
    reloaded = kept.chase else panic("a chase that's under way is kept")
    for _ in 0..ticks {
      unbroken.tick(i % 2 == 1)
      reloaded.tick(i % 2 == 1)
    }

    expect reloaded == unbroken
  }
}

test "a saved hike that breaks the rules can't be read" {
  hike = hike_after(1)
  text = saved(hike, next_chase(hike))
  (good, bad) = each(
    (`"number":12`, `"number":1000`),
    (`"wins":1`, `"wins":0`),
    (`"wins":1`, `"wins":5`),
    (`"wear":[3400,`, `"wear":[`),
    (`"wear":[3400,`, `"wear":[10001,`),
    (`"picks":[1,3,2]`, `"picks":[1,3,2,4]`),
    (`"picks":[1,3,2]`, `"picks":[1,3,3]`),
    (`"picks":[1,3,2]`, `"picks":[1,3,9]`),
    (`"length":13000`, `"length":40001`),
    (`"tension":0`, `"tension":10001`),
    (`"tension":0`, `"tension":10001,"outcome":{"snapped":2}`),
  )

  expect json.try_decode<Bookmark>(text) is not none
  expect json.try_decode<Bookmark>(text.replace(good, bad)) is none
}

test "a kept chase only fits the burrow that it was started in" {
  hike = hike_after(1)
  kept = bookmark_for(hike, next_chase(hike)) else panic("it has a win")
  expect kept.fits(trident(rocks: [200])) and not kept.fits(trident(rocks: [201]))
  expect bookmark_for(hike, none) is some(between) and between.fits(trident())
}
