// What a player can see on a small screen.
import test_tabs { BoundingBox, BrowserTab, TestColor, css, wait }
import ./digging/hikes { burrow_of }
import ./geometry/vector { Vector, xy }
import ./hiking { go_to_next_burrow, is_welcomed, picks_shown, win_first_of_hike_12 }
import ./levels/level { Level, Plan }
import ./levels/plans { front_porch, old_warren, plans, short_of_breath }
import ./playing { choose_burrow, color, hold_space, open_game, text }
import ./rules/hike { Hike }

with test_tabs

fn open_phone(width: Int, height: Int, plan: Plan) -> BrowserTab {
  tab = open_game()
  tab.resize(width, height)
  choose_burrow(tab, plan)
  wait(200ms)
  tab
}

fn is_inside(inner: BoundingBox, outer: BoundingBox) -> Bool {
  outer.x <= inner.x
    and outer.y <= inner.y
    and inner.x + inner.width <= outer.x + outer.width
    and inner.y + inner.height <= outer.y + outer.height
}

fn check_dashboard(tab: BrowserTab, width: Int, height: Int) {
  screen = BoundingBox { x: 0.0, y: 0.0, width: F64(width), height: F64(height) }
  expect tab.bounding_boxes(css(".lace li")).size == 24
  for box in tab.bounding_boxes(css(".gauge p > *, .bar, .lace li, .reel button, .clock, .hike")) {
    expect is_inside(box, screen)
  }

  expect not tab.overflows_horizontally(css("html, header, footer, .gauge p"))
}

// Uses the one press that it may take, and then looks for the whole burrow, fitted to the picture.
fn check_burrow(tab: BrowserTab, level: Level) {
  if tab.is_visible("See burrow") { tab.click("See burrow") }
  wait(200ms)

  canvas = tab.bounding_box(css("canvas"))
  scale = min(canvas.width / 1280.0, canvas.height / 640.0)
  corner = xy((canvas.width - 1280.0 * scale) * 0.5, (canvas.height - 640.0 * scale) * 0.7)

  // There's only sky in the world's top 90 pixels.
  burrow = BoundingBox {
    x: canvas.x + corner.x,
    y: canvas.y + corner.y + 90.0 * scale,
    width: 1280.0 * scale,
    height: 550.0 * scale,
  }

  for cover in tab.bounding_boxes(css(".stage > :not(.scene)")) {
    expect not cover.overlaps(burrow)
  }

  expect shows(tab, corner + (level.entrance() + xy(-17.0, 0.0)) * scale, it => it.r < 0x60)
  for tunnel in level.tunnels {
    end = level.curves[tunnel.id].end()
    if tunnel.ending == :den {
      expect shows(
        tab,
        corner + (end + xy(-20.0, -52.0)) * scale,
        it => it.r > 0xa8 and it.g < 0x50,
      )
    }

    if tunnel.ending == :exit {
      board = end + xy(if end.x > 1180.0 { -87.0 } else { 37.0 }, -42.0)
      expect shows(tab, corner + board * scale, it => it.r < 0x30 and it.g > 0x70)
    }
  }
}

// Whether there's such a color within a pixel of a place on the canvas.
fn shows(tab: BrowserTab, place: Vector, is_right: fn(TestColor) -> Bool) -> Bool {
  [0.0, -1.0, 1.0].any(down => {
    [0.0, -1.0, 1.0].any(across => is_right(color(tab, place.x + across, place.y + down)))
  })
}

test "at 640 by 360, all of The Old Warren can be seen before the chase and in a pause" {
  (tab, level) = (open_phone(640, 360, old_warren), Level(old_warren))
  check_burrow(tab, level)
  wait(1s)
  expect text(tab, ".clock") == "0.0 s"

  tab.press("space")
  wait(2s)
  tab.click("Pause")
  clock = text(tab, ".clock")
  check_burrow(tab, level)
  wait(1s)
  expect clock == "2.0 s" and text(tab, ".clock") == clock
}

test "at 320 by 568, the limit, every stretch and all of the button are on the screen" {
  tab = open_phone(320, 568, front_porch)
  expect text(tab, ".tension small") == "limit 100"
  check_dashboard(tab, 320, 568)
}

const phones = [(568, 320), (640, 360), (667, 375), (844, 390), (320, 568), (390, 800)]

test "on each phone, every burrow can be seen whole before the chase and in a pause" {
  set_time_limit(300s)
  (width, height) = phones[each(0..phones.size)]
  tab = open_phone(width, height, front_porch)
  for plan in plans {
    choose_burrow(tab, plan)
    for clock in ["0.0 s", "0.6 s"] {
      expect is_inside(tab.bounding_box(css(".notice")), tab.bounding_box(css("canvas")))
      check_dashboard(tab, width, height)
      check_burrow(tab, Level(plan))
      expect text(tab, ".clock") == clock
      tab.press("space")
      wait(600ms)
      tab.press("p")
    }
  }
}

// These are on both sides of each width at which the styles change.
const shapes = [
  (320, 560), (344, 568), (359, 640), (360, 641), (375, 667), (412, 720), (480, 721), (430, 932),
]

test "the dashboard fits any phone either way up, whether the marmot is fresh or winded" {
  set_time_limit(120s)
  tab = open_phone(400, 500, short_of_breath)
  if each(false, true) {
    while text(tab, ".strength em") != "winded" {
      hold_space(tab, 600ms)
      wait(400ms)
    }

    tab.press("p")
  }

  for (short, long) in shapes {
    for (width, height) in [(short, long), (long, short)] {
      tab.resize(width, height)
      check_dashboard(tab, width, height)
    }
  }
}

test "a second press in the same place brings the card back, and doesn't start the clock" {
  tab = open_phone(640, 360, old_warren)
  tab.double_click("See burrow")
  wait(500ms)
  expect text(tab, "h2") == "7. The Old Warren" and text(tab, ".clock") == "0.0 s"
}

test "a folded card comes back for the next burrow or pause, or on request in a larger window" {
  tab = open_phone(390, 800, old_warren)
  tab.click("See burrow")
  expect tab.count(css(".notice")) == 0
  tab.click("Burrow 2: Short of Breath")
  expect text(tab, "h2") == "2. Short of Breath"

  tab.click("See burrow")
  hold_space(tab, 500ms)
  expect not tab.is_visible("Show card")
  tab.press("p")
  expect text(tab, "h2") == "Paused"

  tab.click("See burrow")
  tab.resize(1280, 810)
  tab.click("Show card")
  expect text(tab, "h2") == "Paused" and not tab.is_visible("See burrow")
}

// The card and the dashboard fit each phone.
fn check_card_fits(tab: BrowserTab) {
  for (width, height) in phones {
    tab.resize(width, height)
    expect is_inside(tab.bounding_box(css(".notice")), tab.bounding_box(css("canvas")))
    check_dashboard(tab, width, height)
  }

  tab.resize(400, 600)
}

fn check_targets(tab: BrowserTab, width: Int, height: Int) {
  tab.resize(width, height)
  check_dashboard(tab, width, height)
  targets = tab.bounding_boxes(css(".lace button"))
  expect targets.size == 24 and targets.all(box => box.width >= 24.0 and box.height >= 24.0)
}

test "hike 999 fits each phone to its end, and its patches can be picked by finger" {
  set_time_limit(600s)
  tab = hiking.open_hike(999)
  check_card_fits(tab)
  var hike = Hike(999)
  for _ in 0..4 {
    hiking.win(tab, edit hike)
    go_to_next_burrow(tab)
  }

  check_card_fits(tab)
  for (short, long) in shapes.list() + [(320, 623), (320, 624), (481, 661), (600, 901)] {
    check_targets(tab, short, long)
    check_targets(tab, long, short)
  }

  offered = picks_shown(tab)
  tab.tap("Patch stretch {offered[0]}")
  for (width, height) in phones {
    check_targets(tab, width, height)
    check_burrow(tab, burrow_of(999, 4))
    expect picks_shown(tab) == offered[1..]
    for stretch in 1..=24 {
      if hike.lace.wear_on(stretch) == 0 or offered[1..].has(stretch) { continue }
      tab.tap("Patch stretch {stretch}")
      expect picks_shown(tab).has(stretch)
      tab.tap("Patch stretch {stretch}")
    }

    tab.click("Show card")
    expect picks_shown(tab) == offered[1..] and text(tab, ".clock") == "0.0 s"
  }

  // Another tab has finished it sooner, and this one hasn't heard.
  tab.store(:unsent, "hikes", `{"hikes":[[999,{"wins":5,"ticks":6000}]]}`, is_heard: false)
  tab.tap("Patch stretch {offered[0]}")
  hiking.win(tab, edit hike)
  check_card_fits(tab)
  tab.click("Next hike")
  expect hiking.is_at_first_card(tab, 1)
  hiking.choose(tab, "999")
  expect text(tab, ".record") == "Best: 5 burrows, in 60.0 s"
  check_card_fits(tab)

  hold_space(tab, 4s)
  expect text(tab, "h2") == "Snap!"
  check_card_fits(tab)
}

test "the cards that welcome a player back fit each phone, and a finger can still pick" {
  set_time_limit(300s)
  tab = hiking.open_hike(12)
  win_first_of_hike_12(tab)
  tab.reload()
  check_card_fits(tab)
  for (width, height) in phones {
    check_targets(tab, width, height)
    tab.tap("Patch stretch 2")
    tab.tap("Patch stretch 3")
    expect picks_shown(tab) == [1, 3, 6]
    tab.tap("Patch stretch 3")
    tab.tap("Patch stretch 2")
    expect is_welcomed(tab) and text(tab, ".clock") == "0.0 s"
  }

  hold_space(tab, 500ms)
  tab.reload()
  expect text(tab, "h2") == "Paused" and is_welcomed(tab)
  check_card_fits(tab)
}
