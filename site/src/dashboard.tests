import test_tabs { BrowserTab, css, wait }
import ./playing { color, hold_space, open_game, strength, tension, text }

with test_tabs

// How much of a gauge's bar a part of it covers, in percent.
fn share(tab: BrowserTab, gauge: Str, part: Str) -> F64 {
  100.0 * tab.bounding_box(css("{gauge} {part}")).width
    / tab.bounding_box(css("{gauge} .bar")).width
}

test "a chase starts with a fresh marmot and a new, slack lace" {
  tab = open_game()
  expect text(tab, ".strength") == "Marmot 100 fresh bracing"
  expect text(tab, ".tension") == "Tension 0 slack snaps above 100"

  // The boot is 130 pixels in, so some of the second stretch is out.
  expect tab.texts(css("li.out")) == ["1", "2"] and tab.count(css(".lace li")) == 24
}

test "each gauge is marked where the marmot's choice changes" {
  tab = open_game()
  (gauge, percent) = each((".tension", 30.0), (".strength", 40.0))
  (bar, mark) = (tab.bounding_box(css("{gauge} .bar")), tab.bounding_box(css("{gauge} .mark")))
  expect (100.0 * (mark.x - bar.x) / bar.width).is_near(percent, 0.5)
}

test "holding on tightens the lace and tires the marmot, and letting go slackens it" {
  tab = open_game()
  tab.key_down("space")
  wait(1200ms)

  // The tension rises toward 75 for 0.6 seconds, which makes 29, and then toward 130.
  expect 60 <= tension(tab) <= 69 and text(tab, ".tension em") == "tight"
  expect 92 <= strength(tab) <= 95
  expect share(tab, ".tension", ".fill").is_near(F64(tension(tab)), 1.1)
  expect share(tab, ".strength", ".fill").is_near(F64(strength(tab)), 1.1)
  tab.key_up("space")
  wait(1200ms)
  expect tension(tab) == 0 and text(tab, ".tension em") == "slack"
}

test "a stretch keeps its wear after it has left the rock, and sets the lace's limit" {
  tab = open_game()
  tab.press("space")

  // The rock is 267 pixels in, and the marmot gets to it in two seconds.
  wait(2100ms)
  expect tab.texts(css("li.on-rock")) == ["1"]
  hold_space(tab, 1s)
  wait(8s)
  expect tab.texts(css("li.on-rock")) == ["5"]

  holds = tab.name_of(css("li", text: "1")).strip_prefix("Stretch 1 holds ")?.to_int() else 0
  expect 80 <= holds <= 92
  expect text(tab, ".tension small") == "snaps above {holds}"
  expect share(tab, ".tension", ".beyond").is_near(F64(100 - holds), 1.1)
  expect tab.name_of(css("li", text: "7")) == "Stretch 7 holds 100"

  // A cell is filled as high as what its stretch holds.
  (worn, new) =
    (tab.bounding_box(css("li:nth-child(1) i")), tab.bounding_box(css("li:nth-child(7) i")))
  expect (100.0 * worn.height / new.height).is_near(F64(holds), 1.1)
}

test "the picture, the strip and the card all agree on which stretch was weak" {
  set_time_limit(120s)
  tab = open_game()
  tab.click("Start")

  // The second stretch gets to the rock after 2.9 seconds. This wears it more than hauling the
  // marmot will later wear any other.
  wait(2700ms)
  hold_space(tab, 1300ms)
  wait(10s)
  expect tab.texts(css("li.weakest")) == ["2"]

  // The marmot is in the dead end. These points are on the tags of stretches 2 and 4, and the worn
  // one is far yellower.
  expect color(tab, 586.0, 472.0).r == 255 and color(tab, 586.0, 472.0).b < 170
  expect color(tab, 429.0, 394.0).b > 200

  hold_space(tab, 6s)
  holds = tab.name_of(css("li", text: "2")).strip_prefix("Stretch 2 holds ") else "?"
  expect text(tab, ".notice p").starts_with("Stretch 2 could hold {holds}, and")
}

test "pumping the reel winds the marmot, and then it would climb" {
  set_time_limit(120s)
  tab = open_game()
  tab.click(css("nav button", showing: "2"))
  hold_space(tab, 1s)
  for _ in 0..20 {
    if strength(tab) < 30 { break }
    expect text(tab, ".strength em") == (if strength(tab) < 40 { "winded" } else { "fresh" })
    wait(400ms)
    hold_space(tab, 500ms)
  }

  wait(1s)
  expect text(tab, ".strength em") == "winded"
  expect text(tab, ".coach")
    == "It's winded and the lace is slack, so it will take the highest way."
}
