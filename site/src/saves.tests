// A killed browser can put everything in `:local` back as it was at some earlier time. The scripts
// in test/ kill a real one.
import test_tabs { BrowserTab, open_blank_tab, wait }
import ./hiking { choose, kept_text, win_first_of_hike_12 }
import ./playing { hold_space, text, win_first_burrow }
import ./rules/samples { hike_after }

with test_tabs

type Disk = Map<Text, Text>

fn disk_of(tab: BrowserTab) -> Disk {
  Map.of(tab.stored_keys(:local), key => (key, tab.stored(:local, key) else ""))
}

fn put_back(tab: BrowserTab, disk: Disk) {
  for key in tab.stored_keys(:local) { tab.store(:local, key, none, is_heard: false) }
  for key, saved in disk { tab.store(:local, key, saved, is_heard: false) }
}

fn reopened(tab: BrowserTab) -> Text {
  tab.reload()
  tab.screen()
}

// What a player has from the versions that saved everything in `:local`.
fn old_saves() -> Disk {
  var disk = Disk()
  disk["records"] = `{"burrows":{"The Sump":{"stars":2,"ticks":9000}}}`
  disk["hikes"] = `{"hikes":[[1,{"wins":5,"ticks":16500}],[77,{"wins":1}]]}`
  disk["kept_hike"] = kept_text(hike_after(1, number: 77))
  disk
}

fn open_with(disk: Disk) -> BrowserTab {
  tab = open_blank_tab()
  put_back(tab, disk)
  tab.resize(400, 600)
  tab.visit("/")
  tab.set_frame_rate(10)
  wait(200ms)
  tab
}

type Deed = win_one_of_the_seven | win_in_a_hike | pick | chase_a_while | lose | see_the_record

fn carry_out(tab: BrowserTab, deed: Deed) {
  match deed {
    :win_one_of_the_seven => {
      tab.click("Burrow 1: The Front Porch")
      win_first_burrow(tab)
    }
    :win_in_a_hike => {
      tab.click("Hike")
      choose(tab, "12")
      win_first_of_hike_12(tab)
    }
    :pick => tab.click("Patch stretch 2")
    :chase_a_while => {
      hold_space(tab, 500ms)
      tab.press("p")
    }
    :lose => hold_space(tab, 4s)
    :see_the_record => {
      tab.click("Hike")
      choose(tab, "12")
      expect text(tab, ".record") == "Best: 1 burrow"
    }
  }
}

test "after any save, the page opens the same however far back a kill puts the browser's disk" {
  set_time_limit(300s)
  tab = open_with(each(Disk(), old_saves()))
  var earlier: List<Disk> = [disk_of(tab)]
  for deed in Deed.all {
    carry_out(tab, deed)
    right = reopened(tab)
    if not earlier.has(disk_of(tab)) { earlier.push(disk_of(tab)) }
    for disk in reverse earlier {
      put_back(tab, disk)
      expect reopened(tab) == right
    }
  }
}

test "all that older versions saved still loads, and a new win adds to it" {
  set_time_limit(300s)
  tab = open_with(old_saves())
  expect text(tab, "h2") == "Hike 77, burrow 2 of 5" and text(tab, ".picks") == "Picked: 1, 2, 3"

  carry_out(tab, :win_one_of_the_seven)
  carry_out(tab, :win_in_a_hike)
  tab.reload()
  expect text(tab, "h2") == "Hike 12, burrow 2 of 5"
  expect text(tab, "nav small").starts_with("★★☆ | ☆☆☆ | ☆☆☆ | ★★☆ | ☆☆☆")
  for (number, best) in [("1", "5 burrows, in 165.0 s"), ("77", "1 burrow"), ("12", "1 burrow")] {
    tab.click("Hike")
    choose(tab, number)
    expect text(tab, ".record") == "Best: {best}"
  }
}

test "an older version's hike is forgotten too, even if the storage is full" {
  tab = open_with(old_saves())
  tab.set_storage_full(each(false, true))
  tab.click("Patch stretch 2")
  tab.press("r")
  expect text(tab, "h2") == "Hike 77, burrow 1 of 5"
  tab.reload()
  expect text(tab, "h2") == "1. The Front Porch"
}
