// The stars and the records that the browser keeps. Like the kept hike, they're saved in `:unsent`,
// which outlasts a killed browser. Older versions saved them in `:local`, and those still count.
import storage
import ./rules/hike { Hike }
import ./rules/logbook { Logbook }
import ./rules/score { Best, Records }

// A browser whose files never answer can still save in the ordinary way after this long.
const longest_restore = 10s

live new_records = storage.slot("records", Records {}, area: :unsent)
live old_records = storage.slot("records", Records {})
pub live records = @new_records.value.merged(@old_records.value)

live new_logbook = storage.slot("hikes", Logbook {}, area: :unsent)
live old_logbook = storage.slot("hikes", Logbook {})
pub live logbook = @new_logbook.value.merged(@old_logbook.value)

// What a kill took is put back a moment after the page opens. Nothing may be saved until then,
// since it would be built on older saves, and would stay in place of the newer ones.
pub var is_restoring = true

// Storage only answers for a file once it has put everything back.
task wait_for_restore {
  _ = await Storage.get_file("any")
  @is_restoring = false
}

task give_up_on_restore {
  run while @is_restoring

  await sleep(longest_restore)
  @is_restoring = false
}

pub action add_win(burrow: Text, win: Best) {
  queue if running

  await until not @is_restoring
  @new_records.change(it => it.add(burrow, win))
}

pub action add_hike(hike: Hike) {
  queue if running

  await until not @is_restoring
  @new_logbook.change(it => it.add(hike))
}
