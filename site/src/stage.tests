// These read the canvas itself, and compare it with the same chase played by the rules alone.
import test_tabs { BrowserTab, TestColor, css, wait }
import ./geometry/vector { Vector, xy }
import ./levels/level { Plan }
import ./levels/plans { front_porch, plans, roundabout, short_of_breath, sump }
import ./picture/camera { Camera }
import ./picture/ruler { gap, traveled }
import ./picture/signposts { signs_ahead }
import ./picture/strands { Strand, lay_out, whole }
import ./playing {
  check_painted, choose_burrow, color_of, open_game, strength, tension, tenths_shown,
}
import ./rules/chase { Chase }

with test_tabs

fn open_burrow(plan: Plan) -> BrowserTab {
  tab = open_game()
  choose_burrow(tab, plan)
  wait(200ms)
  tab
}

// Plays on for a while, both in the page and in `chase`, and leaves the page paused.
fn play(tab: BrowserTab, edit chase: Chase, time: Duration, is_reeling: Bool) {
  if is_reeling { tab.key_down("space") } else { tab.press("space") }
  wait(time)
  tab.press("p")
  if is_reeling { tab.key_up("space") }
  wait(200ms)

  for _ in chase.ticks..tenths_shown(tab) * 10 { chase.tick(is_reeling) }
  expect (tension(tab), strength(tab)) == (chase.tension / 100, chase.marmot.strength / 100)
}

// The lace and its knots are pale, and a tunnel is dark.
fn is_pale(tab: BrowserTab, place: Vector) -> Bool { color_of(tab, place).r > 160 }

// The stretches from the second on, since the marmot hides the first.
fn in_view(level: Level, chase: Chase) -> List<Strand> {
  lay_out(level, chase, whole(chase, Vector {})).filter(strand => strand.stretch > 1)
}

// A sign is 21 pixels high, and about 110 wide at most.
fn is_behind_a_sign(level: Level, chase: Chase, place: Vector) -> Bool {
  signs_ahead(level, chase).any(sign => {
    (place.x - sign.center.x).abs() < 55.0 and (place.y - sign.center.y).abs() < 11.5
  })
}

fn check_lace(tab: BrowserTab, level: Level, chase: Chase) {
  strands = in_view(level, chase)
  var short_cuts = 0
  for strand in strands {
    for i in [3, 6, 14, 17] {
      expect is_pale(tab, strand.points[i]) or is_behind_a_sign(level, chase, strand.points[i])
    }

    // Nothing is drawn straight from one end of a stretch to the other, where that would show.
    middle = strand.points[0].toward(strand.points[20], 0.5)
    if strands.all(other => gap(middle, other.points) > 11.0) {
      expect not is_pale(tab, middle)
      short_cuts += 1
    }
  }

  expect short_cuts > 0
}

// How wide the dark figures on a tag are. That tells one digit from two, without reading them.
fn ink_width(tab: BrowserTab, tag: Vector) -> Int {
  columns = List.filled_by(13, i => i - 6).filter(across => {
    [-2.0, 0.0, 2.0].any(down => not is_pale(tab, tag + xy(F64(across), down)))
  })

  (columns.last() else 0) - (columns.first() else 0)
}

test "the lace is painted round each bend, and its tenth tag is the first to have two digits" {
  set_time_limit(120s)
  (tab, level) = (open_burrow(roundabout), Level(roundabout))
  var chase = Chase(level.tunnels)
  play(tab, edit chase, 15s, false)
  expect chase.trail.legs.map(leg => leg.tunnel.id) == [0, 1, 2]
  check_lace(tab, level, chase)

  for strand in in_view(level, chase) {
    if strand.stretch <= 10 {
      width = ink_width(tab, strand.tag else panic("a whole stretch has a tag"))
      expect if strand.stretch < 10 { 2 <= width <= 7 } else { width >= 9 }
    }
  }

  play(tab, edit chase, 800ms, true)
  expect chase.tension >= 3000
  check_lace(tab, level, chase)
}

const ring_red = TestColor { r: 0xff, g: 0x4a, b: 0x35, a: 255 }

test "the first stretch's tag shows over the marmot when it's about to snap" {
  (tab, level) = (open_burrow(front_porch), Level(front_porch))
  var chase = Chase(level.tunnels)
  play(tab, edit chase, 1800ms, true)
  expect chase.outcome is none and chase.tension > 8500

  middle = traveled(level, chase, 50.0, 60.0)[0]
  for side in [-11.0, 11.0] { expect color_of(tab, middle + xy(side, 0.0)) == ring_red }
  expect 2 <= ink_width(tab, middle) <= 7
}

const violet = TestColor { r: 0xc9, g: 0xa4, b: 0xff, a: 255 }
const blue = TestColor { r: 0x6c, g: 0xc4, b: 0xff, a: 255 }
const green = TestColor { r: 0x8f, g: 0xe0, b: 0x8a, a: 255 }

// Finds the one sign that's filled with a color, and measures it just above its words.
fn lit_width(tab: BrowserTab, level: Level, chase: Chase, words: Str, paint: TestColor) -> Int {
  above = xy(0.0, -8.0)
  lit = signs_ahead(level, chase).filter(sign => color_of(tab, sign.center + above) == paint)
  expect lit.map(sign => sign.words) == [words]

  var half = 0
  while color_of(tab, lit[0].center + above + xy(F64(half), 0.0)) == paint { half += 1 }
  2 * half
}

test "each sign lights up in its turn, and is as long as its own words" {
  set_time_limit(120s)
  (tab, level) = (open_burrow(short_of_breath), Level(short_of_breath))
  var chase = Chase(level.tunnels)
  fresh = lit_width(tab, level, chase, "slack, fresh", blue)

  play(tab, edit chase, 1s, true)
  tight = lit_width(tab, level, chase, "tight", violet)

  while chase.marmot.strength >= 3000 and chase.outcome is none {
    play(tab, edit chase, 400ms, false)
    play(tab, edit chase, 500ms, true)
  }

  play(tab, edit chase, 1s, false)
  winded = lit_width(tab, level, chase, "slack, winded", green)
  expect tight + 20 < fresh and fresh + 6 < winded
}

// The pixels in three cuts through a sign's words.
fn lettering(tab: BrowserTab, center: Vector) -> List<TestColor> {
  [-4.0, 0.0, 4.0].flat_map(down => {
    List.filled_by(41, i => color_of(tab, center + xy(2.0 * F64(i) - 40.0, down)))
  })
}

test "a sign reads the same when the lace has come round the Roundabout and runs through it" {
  set_time_limit(120s)
  (tab, level) = (open_burrow(roundabout), Level(roundabout))
  var chase = Chase(level.tunnels)
  sign = signs_ahead(level, chase)[1]
  clear = lettering(tab, sign.center)
  expect sign.words == "slack, fresh" and clear.has(blue) and clear.any(it => it.b < 0x40)

  play(tab, edit chase, 23s, false)
  expect in_view(level, chase).any(it => it.stretch == 8 and gap(sign.center, it.points) < 10.0)
  expect lettering(tab, sign.center) == clear
}

// The map is 140 pixels wide, at the top right of a screen that's 360 wide.
fn is_laced_on_map(tab: BrowserTab, place: Vector) -> Bool {
  is_pale(tab, xy(212.0, 62.0) + (place - xy(0.0, 90.0)) * (140.0 / 1280.0))
}

test "the small map's lace follows the route, and keeps out of the other tunnels" {
  set_time_limit(120s)
  (tab, level) = (open_burrow(roundabout), Level(roundabout))
  tab.resize(360, 640)
  var chase = Chase(level.tunnels)
  play(tab, edit chase, 15s, false)

  for behind in 100..1100 by 100 {
    expect is_laced_on_map(tab, traveled(level, chase, F64(behind), 2400.0)[0])
  }

  for id in 3..level.curves.size { expect not is_laced_on_map(tab, level.curves[id].at(100.0)) }
}

test "on a small phone, the map doesn't hide the boot on its way to the exit" {
  set_time_limit(120s)
  (tab, level) = (open_burrow(front_porch), Level(front_porch))
  tab.resize(667, 375)
  var chase = Chase(level.tunnels)
  for i, time in [5s, 1200ms, 4200ms, 1300ms, 4400ms] { play(tab, edit chase, time, i % 2 == 1) }
  expect chase.outcome is none and chase.trail.tip().tunnel.ending == :exit

  canvas = tab.bounding_box(css("canvas"))
  camera = Camera(canvas.width, canvas.height)
  boot = traveled(level, chase, 0.0, 10.0)[0]
  on_screen = (boot - camera.corner_for(boot)) * camera.scale
  expect [3.0, 5.0, 7.0].any(ahead => color_of(tab, on_screen + xy(ahead, 0.0)).r > 0xa0)
}

test "every burrow's rocks, dens and exits are painted where the rules have them" {
  set_time_limit(120s)
  tab = open_game()
  for plan in plans {
    choose_burrow(tab, plan)
    check_painted(tab, Level(plan))
  }
}

// test/graphics_reset.mjs has real resets, which are over too soon to press anything in.
test "the clock never runs while the picture is lost, whatever is pressed" {
  tab = open_burrow(sump)
  is_running = each(false, true)
  if is_running { tab.click("Start") }
  wait(500ms)
  stopped_at = tenths_shown(tab)
  tab.fire_event(css("canvas"), "contextlost")
  for target in [css("#onward"), "Hold to reel", css("canvas")] {
    wait(300ms)
    expect tenths_shown(tab) == stopped_at and tab.is_visible("Paused") == is_running
    tab.click(target)
  }

  for key in ["space", "p"] { tab.press(key) }
  wait(300ms)
  tab.fire_event(css("canvas"), "contextrestored")
  wait(300ms)
  expect tenths_shown(tab) == stopped_at

  tab.click(css("#onward"))
  wait(300ms)
  expect tenths_shown(tab) == stopped_at + 3
}
