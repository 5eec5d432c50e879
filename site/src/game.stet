// The page's state: which burrow is being played, how the chase stands, and who's holding the reel.
import storage
import ./cues { cues_between }
import ./digging/hikes { burrow_of }
import ./grips
import ./keeper
import ./levels/level { Level, Plan }
import ./levels/plans { plans }
import ./lull
import ./rules/bookmark { bookmark_for }
import ./rules/burrow { ticks_per_second }
import ./rules/chase { Chase }
import ./rules/hike { Hike, HikeNumber, Refusal }
import ./rules/lace { Lace, Stretch }
import ./rules/logbook { Entry }
import ./rules/score { Best }
import ./saves
import ./sound

const tick_ms = 1000.0 / F64(ticks_per_second)

// After a stall, the game slows down and doesn't leap ahead of the player.
const longest_frame_ms = 100.0

// The ending plays for this long before its card appears.
const finale_time = 1400ms

const time_between_saves = 1s

pub type Phase = ready | playing | paused | finale | over

// One of the seven burrows, by its place in `plans`, or a hike.
pub type Outing = burrow(Int) | hike(Hike)

pub var outing = Outing.burrow(first_not_won())
pub var level = Level(plans[first_not_won()])
pub var chase = Chase(@level.tunnels)
pub var phase = Phase.ready

// Before a chase and in a pause, the card can be folded away to show the whole burrow.
pub var is_card_folded = false

// The page opened into a kept hike, and the player hasn't gone on with it yet.
pub var is_back = false

// The browser has taken its graphics away, and hasn't given them back yet.
pub var is_picture_lost = false

pub live is_reeling = @phase == :playing and grips.is_reel_held

// The stretches to patch. This is none unless a hike is between two chases.
pub live picks: List<Stretch>? = match @outing {
  :hike(hike) if @phase == :ready and hike.wins > 0 => hike.picks
  else => none
}

pub fn best_in(plan: Plan) -> Best? { saves.records.burrows.get(plan.name) }

pub fn best_on(number: HikeNumber) -> Entry { saves.logbook.entry(number) }

// The page opens at this burrow, unless a hike is kept.
fn first_not_won() -> Int { plans.find_where(plan => best_in(plan) is none) else 0 }

// The page opens at once, and again if it turns out that a kill had taken some of its saves.
task open_as_saved {
  first = first_not_won()
  _ = show_kept_hike()

  had_wrong_hike = await keeper.finish_opening()
  is_at_first = @phase == :ready and @outing == :burrow(first)
  if had_wrong_hike or (is_at_first and first_not_won() != first) {
    if not show_kept_hike() { show_burrow(first_not_won()) }
  }
}

// Returns false if there's none to show.
fn show_kept_hike() -> Bool {
  bookmark = keeper.kept() else return false
  reached = burrow_of(bookmark.hike.number, bookmark.hike.wins)
  if not bookmark.fits(reached.tunnels) { return false }

  keeper.adopt()
  @outing = :hike(bookmark.hike)
  set_up(reached, bookmark.hike.lace)
  @is_back = true
  if bookmark.chase is some(under_way) {
    @chase = under_way
    @phase = :paused
  }

  true
}

// If another tab has taken this hike further, this shows it and returns true.
pub fn catch_up() -> Bool {
  :hike(hike) = @outing else return false
  show_kept_if_ahead_of(hike)
}

pub fn show_kept_if_ahead_of(hike: Hike) -> Bool {
  keeper.kept() is some(bookmark) and bookmark.is_ahead_of(hike) and show_kept_hike()
}

// A hidden tab waits until it's seen, since the hike may have gone further still by then.
fn catch_up_if_seen() {
  if Window.is_visible() { _ = catch_up() }
}

live other_tabs = storage.watch(keeper.key, on.outside_change: catch_up_if_seen())

task catch_up_on_return {
  loop {
    await Window.wait_for(["focus", "visibilitychange", "pageshow"])
    catch_up_if_seen()
  }
}

// Has the browser keep the hike as it stands, or forget it if it's over.
pub fn keep_hike() {
  if catch_up() { return }
  :hike(hike) = @outing else return
  latest: Chase? = if @phase == :ready { none } else { @chase }
  if bookmark_for(hike, latest) is some(bookmark) { keeper.keep(bookmark) } else { keeper.forget() }
}

// Sets up a new chase in one of the seven burrows.
pub fn show_burrow(burrow: Int) {
  @outing = :burrow(burrow)
  set_up(Level(plans[burrow]), Lace())
}

// Sets up the hike's next chase. Its lace isn't patched until it begins.
pub fn show_hike(hike: Hike) {
  set_up(burrow_of(hike.number, hike.wins), hike.lace)
  @outing = :hike(hike)
}

fn set_up(take next: Level, take lace: Lace) {
  @level = next
  @chase = Chase(@level.tunnels, lace: lace)
  @phase = :ready
  @is_card_folded = false
  @is_back = false
  lull.stop_waiting()
}

pub fn toggle_pick(stretch: Stretch) -> Refusal? {
  if edit @outing is :hike(hike) { hike.toggle(stretch) } else { none }
}

pub fn toggle_card() { @is_card_folded = not @is_card_folded }
pub fn unfold_card() { @is_card_folded = false }

// Starts the clock, unless the chase is over. A hike's picks are patched as its chase starts.
pub fn play() {
  if @phase == :ready and @outing is :hike(hike) {
    @chase = Chase(@level.tunnels, lace: hike.patched_lace())
  }

  if @phase is :ready | :paused { @phase = :playing }
  @is_back = false
}

pub fn pause() {
  grips.drop_reel()
  if @phase != :playing { return }
  @phase = :paused
  keep_hike()
}

pub fn lose_picture() {
  @is_picture_lost = true
  pause()
}

pub fn regain_picture() { @is_picture_lost = false }

// The rules go in whole ticks, so a chase plays out the same way at any frame rate.
task run_frames {
  run while @phase == :playing

  var last_frame = await Window.next_frame()
  var unspent_ms = 0.0
  while @chase.outcome is none {
    now = await Window.next_frame()
    unspent_ms += min(now - last_frame, longest_frame_ms)
    last_frame = now
    ticks = (unspent_ms / tick_ms).floor()
    unspent_ms -= ticks * tick_ms
    advance(ticks.to_int_clamped())
  }

  @phase = :finale
  if @chase.is_won() { record_win() }
  keep_hike()
}

// Leaving the page pauses the chase, which keeps it. This is for a page that dies with no warning.
task keep_while_playing {
  run while @phase == :playing

  loop {
    // allow(stops-itself): catching up stops the chase, and this task with it.
    keep_hike()
    await sleep(time_between_saves)
  }
}

fn advance(ticks: Int) {
  before = copy @chase
  for _ in 0..ticks { @chase.tick(@is_reeling) }
  for cue in cues_between(before, @chase) { sound.play(cue, @chase.tension) }
}

fn record_win() {
  if edit @outing is :hike(hike) { hike.add_win(@chase) }
  if @outing is :hike(hike) { saves.add_hike(hike) }

  goals = @level.plan.goals else return
  saves.add_win(@level.plan.name, Best { stars: goals.stars(@chase), ticks: Size(@chase.ticks) })
}

task finish {
  run while @phase == :finale

  await sleep(finale_time)
  @phase = :over
}
