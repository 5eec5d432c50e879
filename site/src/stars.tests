import test_tabs { css, wait }
import ./playing { hold_space, open_game, tenths_shown, text, win_first_burrow }

with test_tabs

test "a win's stars and time are shown, and are still there after a reload" {
  set_time_limit(120s)
  tab = open_game()
  expect tab.texts(css(".goals li"))
    == ["☆ Boot back", "☆ Within 20 s", "☆ Weakest stretch 92 or more"]
  win_first_burrow(tab)
  expect text(tab, ".clock") == "17.9 s" and text(tab, ".tension small") == "snaps above 90"
  expect text(tab, ".notice p")
    == "The marmot gave it up after 17.9 s. Your weakest stretch holds 90."
  expect tab.texts(css(".goals li"))
    == ["★ Boot back", "★ Within 20 s", "☆ Weakest stretch 92 or more"]

  tab.reload()
  expect tab.texts(css("nav small"))[..2] == ["★★☆", "☆☆☆"]
  expect text(tab, "h2") == "2. Short of Breath"
  tab.click(css("nav button", showing: "1"))
  expect text(tab, ".best") == "Best 17.9 s"
}

test "the example in README.md wins The Front Porch with three stars" {
  set_time_limit(120s)
  tab = open_game()
  tab.click("Start")
  for (from, to) in [(49, 61), (107, 119)] {
    wait(100ms * (from - tenths_shown(tab)))
    hold_space(tab, 100ms * (to - from))
  }

  wait(8s)
  expect text(tab, "h2") == "You got your boot back!" and text(tab, ".clock") == "17.9 s"
  expect tab.attribute("Burrow 1: The Front Porch", "aria-description") == "3 of 3 stars"
}

test "a lost chase earns nothing" {
  tab = open_game()
  hold_space(tab, 4s)
  expect text(tab, "h2") == "Snap!" and tab.stored(:unsent, "records") is none
}

test "records that can't be read don't stop the game" {
  tab = open_game()
  unreadable = `{"burrows":{"The Front Porch":{"stars":9,"ticks":-1}}}`
  tab.store(each(:unsent, :local), "records", unreadable)
  tab.reload()
  wait(100ms)
  expect text(tab, "h2") == "1. The Front Porch" and tab.texts(css("nav small"))[0] == "☆☆☆"
}

test "a win keeps the records that another tab saved before this one heard of them" {
  set_time_limit(120s)
  tab = open_game()
  tab.resize(400, 500)
  tab.store(
    :unsent,
    "records",
    `{"burrows":{"The Front Porch":{"stars":3,"ticks":1950},"The Sump":{"stars":1,"ticks":7000}}}`,
    is_heard: false,
  )
  win_first_burrow(tab)
  expect text(tab, ".best") == "Best 17.9 s"
  tab.reload()
  expect tab.attribute("Burrow 1: The Front Porch", "aria-description") == "3 of 3 stars"
  expect tab.attribute("Burrow 4: The Sump", "aria-description") == "1 of 3 stars"
}
