// The stars, the hikes' records and the one kept hike, in the browser's storage.
//
// Each has a new slot and an old one. This version saves in `:unsent`, which outlasts a killed
// browser. Older versions saved in `:local`, and what they saved there still counts.
import storage
import ./levels/level { Plan }
import ./rules/bookmark { Bookmark }
import ./rules/hike { Hike }
import ./rules/logbook { Logbook }
import ./rules/score { Best, Records }

pub const hike_key = "kept_hike"

live new_records = storage.slot("records", Records {}, area: :unsent)
live old_records = storage.slot("records", Records {})
live records = @new_records.value.merged(@old_records.value)

live new_logbook = storage.slot("hikes", Logbook {}, area: :unsent)
live old_logbook = storage.slot("hikes", Logbook {})
pub live logbook = @new_logbook.value.merged(@old_logbook.value)

// The notice of a failed save would cover the reel in a chase, so a hike's is left out. A full
// storage can therefore lose a win with no notice, if that win doesn't change the hike's record.
live new_hike = storage.slot<Bookmark?>(hike_key, none, area: :unsent, shows_notice: false)
live old_hike = storage.slot<Bookmark?>(hike_key, none, shows_notice: false)

// Two hikes can't be merged as results are, so the old one counts until one is kept or forgotten.
fn stored_hike() -> Bookmark? {
  if Storage.get(:unsent, hike_key) is none { @old_hike.value } else { @new_hike.value }
}

// Nothing is written until opening.stet has waited for what a kill took. It would be built on older
// saves, and would stay in place of the newer ones. Meanwhile a win waits, and the hike is a draft.
var is_restoring = true
var draft_hike: Bookmark? = stored_hike()

pub fn finish_restoring() { @is_restoring = false }

pub fn best_in(plan: Plan) -> Best? { @records.burrows.get(plan.name) }

pub action add_win(burrow: Text, win: Best) {
  queue if running

  await until not @is_restoring
  @new_records.change(it => it.add(burrow, win))
}

pub action add_hike(hike: Hike) {
  queue if running

  await until not @is_restoring
  @new_logbook.change(it => it.add(hike))
}

// This reads the storage afresh, since a tab that was frozen hasn't heard of another's saves.
pub fn kept_hike() -> Bookmark? {
  if @is_restoring { return @draft_hike }
  @new_hike.read_again()
  @old_hike.read_again()
  stored_hike()
}

pub fn set_kept_hike(take bookmark: Bookmark?) {
  if @is_restoring {
    @draft_hike = bookmark
    return
  }

  // A forgotten hike is saved as none, since a kill can bring back an older version's. If the
  // storage is full, the keys can still be removed.
  @new_hike.set(bookmark)
  if bookmark is none {
    _ = Storage.set(:local, hike_key, none)
    if @new_hike.has_failed { _ = Storage.set(:unsent, hike_key, none) }
  }
}
