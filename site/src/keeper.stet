// The one hike that the browser keeps. It has a key of its own, apart from the stars and records.
import storage
import ./rules/bookmark { Bookmark }
import ./rules/hike { HikeNumber }
import ./saves

pub const key = "kept_hike"

// The notice of a failed save would cover the reel. A win's record brings it up anyway.
live slot = storage.slot<Bookmark?>(key, none, area: :unsent, shows_notice: false)

// An older version's hike counts until one is kept or forgotten here.
live old_slot = storage.slot<Bookmark?>(key, none, shows_notice: false)

// Until `finish_opening`, this stands in for the storage.
var draft: Bookmark? = stored()
var is_opening = true

// The kept hike that this tab last showed or saved. It doesn't forget any other.
var own: HikeNumber? = none

fn stored() -> Bookmark? {
  if Storage.get(:unsent, key) is none { @old_slot.value } else { @slot.value }
}

pub fn kept() -> Bookmark? {
  if @is_opening { return @draft }
  @slot.read_again()
  @old_slot.read_again()
  stored()
}

// The tab now shows the kept hike, so it may forget it.
pub fn adopt() { @own = kept()?.hike.number }

pub fn keep(take bookmark: Bookmark) {
  @own = bookmark.hike.number
  save(bookmark)
}

pub fn forget() {
  number = @own.take() else return
  if kept() is some(bookmark) and bookmark.hike.number == number { save(none) }
}

fn save(take bookmark: Bookmark?) {
  if @is_opening {
    @draft = bookmark
    return
  }

  // A forgotten hike is saved as none, since a kill can bring back an older version's. If the
  // storage is full, the keys can still be removed.
  @slot.set(bookmark)
  if bookmark is none {
    _ = Storage.set(:local, key, none)
    if @slot.has_failed { _ = Storage.set(:unsent, key, none) }
  }
}

// Waits for what a kill took to be put back. Returns true if the page opened with the wrong hike,
// and then drops whatever was done with that.
pub fn finish_opening() -> Bool {
  opened_with = stored()
  await until not saves.is_restoring
  @is_opening = false
  if kept() != opened_with {
    @own = none
    return true
  }

  if @draft != opened_with { save(@draft) }
  false
}
