// Keeps the hike that's being played and the one that's saved in step. This tab saves its own, and
// catches up if another tab has taken the same hike further.
import storage
import ./digging/hikes { burrow_of }
import ./game
import ./rules/bookmark { bookmark_for }
import ./rules/chase { Chase }
import ./rules/hike { Hike, HikeNumber }
import ./saves

const time_between_saves = 1s

// The kept hike that this tab last showed or saved. It doesn't forget any other.
var own: HikeNumber? = none

pub fn disown() { @own = none }

pub fn is_kept(number: HikeNumber) -> Bool {
  saves.kept_hike() is some(bookmark) and bookmark.hike.number == number
}

// Has the browser keep the hike as it stands, or forget it if it's over. A chase is also saved
// without any press, so this has to look for itself that it isn't taking back another tab's win.
pub fn keep_hike() {
  if catch_up() { return }
  :hike(hike) = game.outing else return
  latest: Chase? = if game.phase == :ready { none } else { game.chase }
  if bookmark_for(hike, latest) is some(bookmark) {
    @own = hike.number
    saves.set_kept_hike(bookmark)
  } else {
    forget()
  }
}

pub fn forget() {
  if @own.take() is some(number) and is_kept(number) { saves.set_kept_hike(none) }
}

// Leaving the page pauses the chase, which keeps it. This is for a page that dies with no warning.
task keep_while_playing {
  run while game.phase == :playing

  loop {
    // allow(stops-itself): catching up stops the chase, and this task with it.
    keep_hike()
    await sleep(time_between_saves)
  }
}

// Returns false if there's none to show.
pub fn show_kept_hike() -> Bool {
  bookmark = saves.kept_hike() else return false
  reached = burrow_of(bookmark.hike.number, bookmark.hike.wins)
  if not bookmark.fits(reached.tunnels) { return false }

  @own = bookmark.hike.number
  game.come_back_to(bookmark, reached)
  true
}

pub fn show_kept_if_ahead_of(hike: Hike) -> Bool {
  saves.kept_hike() is some(bookmark) and bookmark.is_ahead_of(hike) and show_kept_hike()
}

// If another tab has taken this hike further, this shows it and returns true.
pub fn catch_up() -> Bool { game.outing is :hike(hike) and show_kept_if_ahead_of(hike) }

// A hidden tab waits until it's seen, since the hike may have gone further still by then.
fn catch_up_if_seen() {
  if Window.is_visible() { _ = catch_up() }
}

live other_tabs = storage.watch(saves.hike_key, on.outside_change: catch_up_if_seen())

task catch_up_on_return {
  loop {
    await Window.wait_for(["focus", "visibilitychange", "pageshow"])
    catch_up_if_seen()
  }
}
