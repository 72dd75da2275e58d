// The stars that the browser keeps.
import test_tabs { css }
import ../helpers { choose, earned, open_game, slide, stars_of }

with test_tabs

test "a sky keeps the stars of its best win" {
  set_time_limit(2m)
  tab = open_game()
  expect earned(tab) == "You have 0 of 54 stars."
  slide(tab, "1L 1R 3R")
  expect earned(tab) == "You have 1 of 54 stars."
  tab.click("Restart")
  slide(tab, "3R")
  tab.click("Restart")
  slide(tab, "1L 1R 3R")
  expect earned(tab) == "You have 3 of 54 stars."
}

test "a loss earns nothing" {
  tab = open_game()
  slide(tab, "1L 1L 1L")
  expect earned(tab) == "You have 0 of 54 stars."
}

test "a win is kept though the page is reloaded as the drop falls, and play goes on from there" {
  tab = open_game()
  tab.click("Slide layer 3 right")
  tab.reload()
  expect tab.texts(css("h2")) == ["Virga"]
  expect earned(tab) == "You have 3 of 54 stars."
}

test "two tabs add to the same stars, and neither disturbs the other's game" {
  set_time_limit(2m)
  first = open_game()
  second = open_game()
  choose(second, "Round the World")
  second.click("Slide layer 1 right")
  slide(first, "3R")
  slide(second, "3L")
  expect earned(first) == "You have 6 of 54 stars." and earned(second) == earned(first)
  expect first.texts(css("h2")) == ["First Drop"]
}

test "scores that can't be read don't stop the game" {
  tab = open_game()
  tab.store(:local, "scores", "\{\"best\": 7")
  tab.reload()
  slide(tab, "3R")
  expect earned(tab) == "You have 3 of 54 stars."
  expect tab.stored(:local, "scores.unread") == "\{\"best\": 7"
}

test "a score that isn't a whole number is ignored, and the others outlast the next win" {
  tab = open_game()
  tab.store(:local, "scores", `{"best":{"First Drop":1,"Virga":3,"Make Hay":"x"}}`)
  tab.reload()
  expect tab.texts(css("h2")) == ["Round the World"]
  expect earned(tab) == "You have 6 of 54 stars."
  slide(tab, "1R 3L")
  tab.reload()
  expect earned(tab) == "You have 9 of 54 stars."
  expect stars_of(tab, "Make Hay") == 0
}
