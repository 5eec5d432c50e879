// What's being played, and how it stands. Nothing here looks at a save or another tab, so a view
// only reads this state, and goes through presses.stet to change it.
import ./digging/hikes { burrow_of }
import ./grips
import ./levels/level { Level }
import ./levels/plans { plans }
import ./lull
import ./rules/bookmark { Bookmark }
import ./rules/chase { Chase }
import ./rules/hike { Hike, Refusal }
import ./rules/lace { Lace, Stretch }

// The ending plays for this long before its card appears.
const finale_time = 1400ms

pub type Phase = ready | playing | paused | finale | over

// One of the seven burrows, by its place in `plans`, or a hike.
pub type Outing = burrow(Int) | hike(Hike)

// Before anything is drawn, opening.stet replaces these with what's saved.
pub var outing = Outing.burrow(0)
pub var level = Level(plans[0])
pub var chase = Chase(@level.tunnels)
pub var phase = Phase.ready

// Before a chase and in a pause, the card can be folded away to show the whole burrow.
pub var is_card_folded = false

// The page has come back to a kept hike, and the player hasn't gone on with it yet.
pub var is_back = false

pub live is_reeling = @phase == :playing and grips.is_reel_held

// The stretches to patch. This is none unless a hike is between two chases.
pub live picks: List<Stretch>? = match @outing {
  :hike(hike) if @phase == :ready and hike.wins > 0 => hike.picks
  else => none
}

// Sets up a new chase in one of the seven burrows.
pub fn show_burrow(burrow: Int) { set_up(:burrow(burrow), Level(plans[burrow]), Lace()) }

// Sets up the hike's next chase. Its lace isn't patched until it begins.
pub fn show_hike(hike: Hike) {
  set_up(:hike(hike), burrow_of(hike.number, hike.wins), hike.lace)
}

// Sets up a kept hike in the burrow that it has reached, with any chase that's under way paused.
pub fn come_back_to(bookmark: Bookmark, take reached: Level) {
  set_up(:hike(bookmark.hike), reached, bookmark.hike.lace)
  @is_back = true
  if bookmark.chase is some(under_way) {
    @chase = under_way
    @phase = :paused
  }
}

fn set_up(take outing: Outing, take level: Level, take lace: Lace) {
  @outing = outing
  @level = level
  @chase = Chase(@level.tunnels, lace: lace)
  @phase = :ready
  @is_card_folded = false
  @is_back = false
  lull.stop_waiting()
}

pub fn toggle_pick(stretch: Stretch) -> Refusal? {
  if edit @outing is :hike(hike) { hike.toggle(stretch) } else { none }
}

pub fn toggle_card() { @is_card_folded = not @is_card_folded }
pub fn unfold_card() { @is_card_folded = false }

// Starts the clock, unless the chase is over. A hike's picks are patched as its chase starts.
pub fn play() {
  if @phase == :ready and @outing is :hike(hike) {
    @chase = Chase(@level.tunnels, lace: hike.patched_lace())
  }

  if @phase is :ready | :paused { @phase = :playing }
  @is_back = false
}

pub fn pause() { @phase = :paused }

pub fn advance(ticks: Int) {
  for _ in 0..ticks { @chase.tick(@is_reeling) }
}

// A win counts in its hike at once, before its card comes.
pub fn end_chase() {
  @phase = :finale
  if @chase.is_won() and edit @outing is :hike(hike) { hike.add_win(@chase) }
}

task finish {
  run while @phase == :finale

  await sleep(finale_time)
  @phase = :over
}
