// The helpers that the page's tests share. Those for hikes are in hiking.tests.
import test_tabs { BrowserTab, TestColor, css, open_tab, wait }
import ./geometry/vector { Vector, xy }
import ./levels/level { Level, Plan }
import ./levels/plans { plans }
import ./picture/ruler { part_of }

// At this size, a pixel of the canvas is a pixel of the world.
pub fn open_game() -> BrowserTab {
  tab = open_tab("/")
  tab.resize(1280, 810)
  tab.set_frame_rate(10)
  wait(200ms)
  tab
}

// Presses the top bar's button for one of the seven.
pub fn choose_burrow(tab: BrowserTab, plan: Plan) {
  index = plans.find(plan) else panic("it's one of the seven")
  tab.click("Burrow {index + 1}: {plan.name}")
}

pub fn color(tab: BrowserTab, x: F64, y: F64) -> TestColor { tab.color_at(css("canvas"), x, y) }

pub fn color_of(tab: BrowserTab, place: Vector) -> TestColor { color(tab, place.x, place.y) }

pub fn text(tab: BrowserTab, selector: Str) -> Text { tab.texts(css(selector)).join(" | ") }

fn figure(tab: BrowserTab, selector: Str) -> Int {
  text(tab, selector).to_int() else panic("a gauge shows a number")
}

pub fn tension(tab: BrowserTab) -> Int { figure(tab, ".tension b") }
pub fn strength(tab: BrowserTab) -> Int { figure(tab, ".strength b") }

// The clock's time, in tenths of a second.
pub fn tenths_shown(tab: BrowserTab) -> Int {
  text(tab, ".clock").replace(".", "").strip_suffix(" s")?.to_int()
    else panic("a clock shows a time")
}

pub fn is_reeling(tab: BrowserTab) -> Bool {
  tab.attribute("Hold to reel", "aria-pressed") == "true"
}

pub fn hold_space(tab: BrowserTab, time: Duration) {
  tab.key_down("space")
  wait(time)
  tab.key_up("space")
}

// Every way to start a chase.
pub type Way = start | reel | picture | space | enter_on_start | enter_on_reel | finger_on_start

pub fn put_down(tab: BrowserTab, way: Way) {
  match way {
    :start => tab.hover("Start")
    :reel => tab.hover("Hold to reel")
    :picture => tab.point_at(css("canvas"), 20.0, 20.0)
    :space => tab.key_down("space")
    :enter_on_start => tab.focus("Start")
    :enter_on_reel => tab.focus("Hold to reel")
    :finger_on_start => tab.finger_down("Start", 20.0, 20.0)
  }

  if way is :start | :reel | :picture { tab.pointer_down() }
  if way is :enter_on_start | :enter_on_reel { tab.key_down("enter") }
}

pub fn lift(tab: BrowserTab, way: Way) {
  match way {
    :start | :reel | :picture => tab.pointer_up()
    :space => tab.key_up("space")
    :enter_on_start | :enter_on_reel => tab.key_up("enter")
    :finger_on_start => tab.finger_up()
  }
}

// The marmot rests just short of each fork, and this holds on as it sets off again.
pub fn win_first_burrow(tab: BrowserTab) {
  tab.click("Start")
  wait(5s)
  hold_space(tab, 1200ms)
  wait(4200ms)
  hold_space(tab, 1300ms)
  wait(9s)
}

// Whether anything is drawn over the tunnel, in a cut across it.
pub fn is_occupied(tab: BrowserTab, x: F64, y: F64) -> Bool {
  List.filled_by(12, i => y - 4.0 + 2.0 * F64(i)).any(down => color(tab, x, down).r > 180)
}

const den_red = TestColor { r: 0xb8, g: 0x36, b: 0x2b, a: 255 }
const exit_green = TestColor { r: 0x1f, g: 0x7a, b: 0x45, a: 255 }

// The canvas has the rocks, dens and exits where the rules have them.
pub fn check_painted(tab: BrowserTab, level: Level) {
  wait(200ms)
  for tunnel in level.tunnels {
    points = level.curves[tunnel.id].points

    // A rock's point is in the middle of its tunnel, and it's the only gray thing down there.
    for rock in tunnel.rocks {
      peak = part_of(points, F64(rock) / 100.0, 2400.0)[0]
      expect [xy(0.0, 14.0), xy(10.0, 10.0), xy(-10.0, 10.0)].any(
        off => color_of(tab, peak + off).b > 0x80
      )
    }

    end = xy(F64(tunnel.to.x), F64(tunnel.to.y))
    expect (color_of(tab, end + xy(0.0, -61.0)) == den_red) == (tunnel.ending == :den)
    expect [58.0, -66.0].any(side => color_of(tab, end + xy(side, -51.0)) == exit_green)
      == (tunnel.ending == :exit)
  }
}
