import test_tabs { BrowserTab }
import ./playing { open_game, text }

with test_tabs

fn open_with_stars(burrows: [Str]) -> BrowserTab {
  tab = open_game()
  stars = burrows.map(name => `"` + name + `":{"stars":1,"ticks":9000}`)
  tab.store(:unsent, "records", `{"burrows":{` + stars.join(",") + `}}`)
  tab.reload()
  tab
}

test "the page opens at the first of the seven that has no star, or at burrow 1 if all have one" {
  six: List<Str> = [
    "The Front Porch", "Short of Breath", "The Sump", "Flint Gallery", "The Roundabout",
    "The Old Warren",
  ]

  expect text(open_with_stars(six), "h2") == "3. Three Ways"
  expect text(open_with_stars(six + ["Three Ways"]), "h2") == "1. The Front Porch"
}
