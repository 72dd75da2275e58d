import test_tabs { css, open_blank_tab, role }
import ./helpers { choose, earned, layer, open_game, open_list, slide, stars_of }

with test_tabs

test "a new player's list has the eighteen in order and then today's sky, each with no stars" {
  tab = open_game()
  open_list(tab)
  titles = campaign.levels.map(level => level.title) + ["Sky of 2027-03-01"]
  expect tab.texts(css(".tile .title")) == titles
  for title in titles { expect tab.is_visible("{title}, 0 stars") }
}

test "any level can be chosen, even while a drop is falling" {
  tab = open_game()
  tab.click("Slide layer 1 left")
  choose(tab, "High Summer")
  expect not tab.is_visible(role(:dialog))
  expect tab.texts(css("#skies, h2, #moves, #par")) == ["Sky 11 of 18", "High Summer", "0", "5"]
  expect layer(tab, 5) == "damp, dry, dry, dry, dry" and tab.is_disabled("Undo")
}

test "closing the list leaves the game as it was" {
  tab = open_game()
  slide(tab, "1L")
  tab.click("Sky 1 of 18")
  expect tab.is_visible(role(:dialog))
  tab.press("escape")
  expect not tab.is_visible(role(:dialog)) and tab.texts(css("#moves")) == ["1"]
}

test "the best win is the one that counts" {
  set_time_limit(2m)
  tab = open_game()
  expect earned(tab) == "You have 0 of 54 stars."
  slide(tab, "1L 1R 3R")
  expect earned(tab) == "You have 1 of 54 stars."
  tab.click("Restart")
  slide(tab, "3R")
  tab.click("Restart")
  slide(tab, "1L 1R 3R")
  expect earned(tab) == "You have 3 of 54 stars."
}

test "a loss earns nothing" {
  tab = open_game()
  slide(tab, "1L 1L 1L")
  expect earned(tab) == "You have 0 of 54 stars."
}

test "a win is kept though the page is reloaded as the drop falls, and play goes on from there" {
  tab = open_game()
  tab.click("Slide layer 3 right")
  tab.reload()
  expect tab.texts(css("h2")) == ["Virga"]
  expect earned(tab) == "You have 3 of 54 stars."
}

test "two tabs add to the same stars, and neither disturbs the other's game" {
  set_time_limit(2m)
  first = open_game()
  second = open_game()
  choose(second, "Round the World")
  second.click("Slide layer 1 right")
  slide(first, "3R")
  slide(second, "3L")
  expect earned(first) == "You have 6 of 54 stars." and earned(second) == earned(first)
  expect first.texts(css("h2")) == ["First Drop"]
}

test "scores that can't be read don't stop the game" {
  tab = open_game()
  tab.store(:local, "scores", "\{\"best\": 7")
  tab.reload()
  slide(tab, "3R")
  expect earned(tab) == "You have 3 of 54 stars."
  expect tab.stored(:local, "scores.unread") == "\{\"best\": 7"
}

test "a score that isn't a whole number is ignored, and the others outlast the next win" {
  tab = open_game()
  tab.store(:local, "scores", `{"best":{"First Drop":1,"Virga":3,"Make Hay":"x"}}`)
  tab.reload()
  expect tab.texts(css("h2")) == ["Round the World"]
  expect earned(tab) == "You have 6 of 54 stars."
  slide(tab, "1R 3L")
  tab.reload()
  expect earned(tab) == "You have 9 of 54 stars."
  expect stars_of(tab, "Make Hay") == 0
}

test "today's sky can be won by its hints, for two stars of its own" {
  tab = open_game()
  choose(tab, "Sky of 2027-03-01")
  expect tab.texts(css("#skies, h2")) == ["Daily sky", "Sky of 2027-03-01"]
  while tab.is_enabled("Hint") {
    tab.click("Hint")
    tab.click(css(".hinted"))
  }

  expect tab.texts(css("#moves")) == tab.texts(css("#par"))
  tab.reload()
  open_list(tab)
  expect tab.is_visible("Sky of 2027-03-01, 2 stars")
  expect tab.texts(css("#earned")) == ["You have 0 of 54 stars."]
}

test "today is the player's own date" {
  tab = open_blank_tab()
  tab.set_time_zone("Pacific/Honolulu")
  tab.visit("/")
  open_list(tab)
  expect tab.is_visible("Sky of 2027-02-28, 0 stars")
}
