import test_tabs { css, open_blank_tab, role }
import ./helpers { choose, layer, open_game, open_list, slide }

with test_tabs

test "a new player's list has the eighteen in order and then today's sky, each with no stars" {
  tab = open_game()
  open_list(tab)
  titles = campaign.levels.map(level => level.title) + ["Sky of 2027-03-01"]
  expect tab.texts(css(".tile .title")) == titles
  for title in titles { expect tab.is_visible("{title}, 0 stars") }
}

test "any level can be chosen, even while a drop is falling" {
  tab = open_game()
  tab.click("Slide layer 1 left")
  choose(tab, "High Summer")
  expect not tab.is_visible(role(:dialog))
  expect tab.texts(css("#skies, h2, #moves, #par")) == ["Sky 11 of 18", "High Summer", "0", "5"]
  expect layer(tab, 5) == "damp, dry, dry, dry, dry" and tab.is_disabled("Undo")
}

test "closing the list leaves the game as it was" {
  tab = open_game()
  slide(tab, "1L")
  tab.click("Sky 1 of 18")
  expect tab.is_visible(role(:dialog))
  tab.press("escape")
  expect not tab.is_visible(role(:dialog)) and tab.texts(css("#moves")) == ["1"]
}

test "today's sky can be won by its hints, for two stars of its own" {
  tab = open_game()
  choose(tab, "Sky of 2027-03-01")
  expect tab.texts(css("#skies, h2")) == ["Daily sky", "Sky of 2027-03-01"]
  while tab.is_enabled("Hint") {
    tab.click("Hint")
    tab.click(css(".hinted"))
  }

  expect tab.texts(css("#moves")) == tab.texts(css("#par"))
  tab.reload()
  open_list(tab)
  expect tab.is_visible("Sky of 2027-03-01, 2 stars")
  expect tab.texts(css("#earned")) == ["You have 0 of 54 stars."]
}

test "today is the player's own date" {
  tab = open_blank_tab()
  tab.set_time_zone("Pacific/Honolulu")
  tab.visit("/")
  open_list(tab)
  expect tab.is_visible("Sky of 2027-02-28, 0 stars")
}
