// The one hike that the browser keeps. It has a key of its own, apart from the stars and records.
import storage
import ./rules/bookmark { Bookmark }
import ./rules/hike { HikeNumber }

const key = "kept_hike"

// The notice of a failed save would cover the reel. A win's record brings it up anyway.
live slot = storage.slot<Bookmark?>(key, none, shows_notice: false)

// The hike that this tab opened with, or has kept since. It doesn't forget any other.
var own: HikeNumber? = @slot.value?.hike.number

pub fn kept() -> Bookmark? { @slot.value }

pub fn keep(take bookmark: Bookmark) {
  @own = bookmark.hike.number
  @slot.set(bookmark)
}

// This removes the key, which works even if the storage is full.
pub fn forget() {
  number = @own.take() else return
  @slot.read_again()
  if kept() is some(bookmark) and bookmark.hike.number == number {
    _ = Storage.set(:local, key, none)
  }
}
