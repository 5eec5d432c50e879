// What the browser keeps of a hike, so that it can be carried on after a reload.
import json { Json }
import ./burrow { Tunnel }
import ./chase { Chase }
import ./hike { Hike }

// `chase` is the one that's under way, and is none between chases.
pub type Bookmark { pub readonly hike: Hike, pub readonly chase: Chase? }
  // A saved text that breaks these, or a claim of the hike or the chase, can't be read.
  claim 1 <= @hike.wins <= 4
  claim if @chase is some(chase) { chase.outcome is none }

pub Bookmark is Json

// `latest` is the chase that's been started, if there is one. A win has to be in the hike already.
pub fn bookmark_for(hike: Hike, latest: Chase?) -> Bookmark? {
  // A hike is kept from its first win until it's finished or lost.
  spec is_lost = latest is some(chase) and chase.outcome is not none and not chase.is_won()
  claim (result is none) == (hike.wins == 0 or hike.wins == 5 or is_lost)
  claim if result is some(kept) { identical(kept.hike, hike) }

  // A chase that's under way is kept whole, so a reload can't undo its wear or its time.
  spec is_under_way = latest is some(chase) and chase.outcome is none
  claim if result is some(kept) {
    if is_under_way { identical(kept.chase, latest) } else { kept.chase is none }
  }

  if hike.wins == 0 or hike.is_finished() { return none }
  match latest?.outcome {
    none => Bookmark { hike, chase: latest }
    some(:boot_back) => Bookmark { hike, chase: none }
    some(_) => none
  }
}

// Whether saving `hike` in its place, or forgetting it, would take back a win.
pub fn Bookmark.is_ahead_of(self, hike: Hike) -> Bool {
  @hike.number == hike.number and @hike.wins > hike.wins
}

// A chase can't go on in other tunnels than its own, as it would if the digging had changed.
pub fn Bookmark.fits(self, burrow: [Tunnel]) -> Bool {
  if @chase is some(chase) { chase.burrow == burrow } else { true }
}

pub proof fn reads_back(bookmark: Bookmark) {
  claim json.try_decode<Bookmark>(json.encode(bookmark)) == bookmark
}
