// How the page opens. It shows what's saved at once, and plays on while Stet puts back any saves
// that a killed browser took. If those turn out to change where it should be, it opens again.
import ./game
import ./keeper
import ./levels/plans { plans }
import ./saves

// A browser whose files never answer can still save in the ordinary way after this long.
const longest_restore = 10s

task open_as_saved {
  (opened_with, opened_at) = (saves.kept_hike(), first_not_won())
  show_what_is_saved()

  await wait_for_restore()
  draft = saves.kept_hike()
  saves.finish_restoring()

  // The page opened with the wrong hike, so whatever was done with that is dropped.
  if saves.kept_hike() != opened_with {
    keeper.disown()
    show_what_is_saved()
    return
  }

  if draft != opened_with { saves.set_kept_hike(draft) }

  // Stars that have come back only move a player who's still on the first card.
  is_on_first_card = game.phase == :ready and game.outing == :burrow(opened_at)
  if is_on_first_card and first_not_won() != opened_at { show_what_is_saved() }
}

fn show_what_is_saved() {
  if not keeper.show_kept_hike() { game.show_burrow(first_not_won()) }
}

fn first_not_won() -> Int { plans.find_where(plan => saves.best_in(plan) is none) else 0 }

// Storage only answers for a file once it has put everything back.
fn wait_for_restore() {
  await race(() => _ = await Storage.get_file("any"), () => await sleep(longest_restore))
}
