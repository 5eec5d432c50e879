import test_tabs { css }
import ./playing { open_game }

test "the help gives each sign's words beside the way that they lead" with test_tabs {
  tab = open_game()
  tab.press("h")
  expect tab.texts(css(".urges > *")) == [
    "tight",
    "It turns away from the pull, and bolts straight on.",
    "slack, fresh",
    "It takes the lowest way.",
    "slack, winded",
    "It takes the highest way, for air.",
  ]
  expect tab.texts(css("dt.bolt + dd + dt.dive + dd + dt.climb")) == ["slack, winded"]
}

test "the help says when a hike is kept, and when it's forgotten" with test_tabs {
  tab = open_game()
  tab.press("h")
  expect tab.has_text(css(".help"), "From its first win on, the browser keeps your hike")
  expect tab.has_text(css(".help"), "forgotten when it's finished or lost, or if you leave it by R")
}
