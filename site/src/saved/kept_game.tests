// The game that comes back after a reload, or on a later visit.
import test_tabs { css, role, wait }
import ../helpers {
  choose, earned, edit_entry, game, is_hinted, link_to, moves, open_game, play_as, slide, stars_of,
  water,
}
import ../made/helpers as made { par_four }

with test_tabs

test "a game outlasts a reload and being chosen again, until it's won" {
  set_time_limit(2m)
  tab = open_game()
  choose(tab, "Petrichor")
  slide(tab, "1L 3L 3L")
  tab.reload()
  expect game(tab) == ["Petrichor", "3"]
  expect water(tab) == "3 in clouds + 8 in the air + 1 landed = 12"
  expect stars_of(tab, "Petrichor") == 0
  choose(tab, "Petrichor")
  expect not tab.is_visible(role(:dialog)) and moves(tab) == "3"
  tab.click("Undo")
  expect water(tab) == "5 in clouds + 7 in the air + 0 landed = 12"
  tab.reload()
  expect moves(tab) == "2"
  slide(tab, "3L 1R 1L 4R 3R")
  expect tab.is_visible(role(:img, "3 stars"))
  tab.reload()
  expect game(tab) == ["First Drop", "0"] and earned(tab) == "You have 3 of 54 stars."
}

test "a lost game comes back with no rain to wait for, and starts afresh when it's chosen" {
  set_time_limit(2m)
  tab = open_game()
  slide(tab, "1L 1L 1L")
  tab.reload()
  expect tab.texts(css(".ending h3, #moves")) == ["The clouds are spent", "3"]
  expect stars_of(tab, "First Drop") == 0
  choose(tab, "First Drop")
  expect moves(tab) == "0"
  choose(tab, "Virga")
  tab.reload()
  expect game(tab) == ["Virga", "0"]
}

test "an earlier day's sky comes back, without its hint" {
  set_time_limit(2m)
  tab = open_game()
  choose(tab, "Sky of 2027-03-01")
  tab.click("Hint")
  tab.click(css(".hinted"))
  tab.click("Hint")
  expect tab.count(css("#hint mark, .hinted")) == 2
  water_left = water(tab)
  tab.close()
  wait(24h)
  later = open_game()
  expect game(later) == ["Sky of 2027-03-01", "1"] and water(later) == water_left
  expect later.count(css("#hint mark, .hinted")) == 0 and is_hinted(later)
  later.click("Daily sky")
  expect later.is_visible("Sky of 2027-03-02, 0 stars")
}

test "a reload takes back neither a hint nor the Restart that ends it, even at the start" {
  tab = open_game()
  tab.click("Hint")
  tab.reload()
  expect game(tab) == ["First Drop", "0"] and is_hinted(tab)
  tab.click("Restart")
  tab.reload()
  expect not is_hinted(tab)
}

test "a hinted game that comes back earns two stars, and they outlast a reload" {
  tab = open_game()
  choose(tab, "Virga")
  slide(tab, "1R 1R")
  tab.click("Hint")
  tab.reload()
  slide(tab, "2R")
  tab.reload()
  expect game(tab) == ["First Drop", "0"] and not is_hinted(tab)
  expect earned(tab) == "You have 2 of 54 stars."
}

test "a made sky's game stays hinted by a link and under a new name, until it's opened afresh" {
  tab = open_game(address: link_to("One", par_four))
  slide(tab, "1L")
  tab.click("Hint")
  tab.visit(link_to("Two", par_four))
  expect game(tab) == ["Two", "1"] and is_hinted(tab)
  edit_entry(tab, "Two")
  play_as(tab, "Three")
  expect game(tab) == ["Three", "1"] and is_hinted(tab)
  slide(tab, "1R 2R 2L")
  tab.visit(link_to("Two", par_four))
  expect game(tab) == ["Two", "0"] and not is_hinted(tab)
}

test "a game that was kept before hints counted comes back, and isn't hinted" {
  tab = open_game()
  tab.store(:local, "game", `{"title":"Virga","moves":[{"layer":0,"direction":"right"}]}`)
  tab.reload()
  expect game(tab) == ["Virga", "1"] and not is_hinted(tab)
}

test "a kept game that's been spoiled gives way to the first unwon sky, and costs no stars" {
  set_time_limit(2m)
  tab = open_game()
  slide(tab, "3R")
  choose(tab, "Petrichor")
  slide(tab, "1L")
  kept = tab.stored(:local, "game") else ""
  expect kept == `{"title":"Petrichor","moves":[{"layer":0,"direction":"left"}],"is_hinted":false}`
  for spoiled in [
    kept.replace("}]", `},{"layer":8,"direction":"left"}]`),
    kept.replace("0", "-1"),
    kept.replace("left", "up"),
    kept.replace("Petrichor", "Atlantis"),
    kept.replace("false", "7"),
    kept.replace(`}],"is_hinted":false}`, ""),
  ] {
    tab.store(:local, "game", spoiled)
    tab.reload()
    expect game(tab) == ["Virga", "0"] and earned(tab) == "You have 3 of 54 stars."
  }
}

test "a game that comes back earns its stars only when it's won here" {
  tab = open_game()
  tab.store(:local, "game", `{"title":"First Drop","moves":[{"layer":2,"direction":"right"}]}`)
  tab.reload()
  expect game(tab) == ["First Drop", "0"] and tab.stored(:local, "scores") is none
  slide(tab, "2L")
  tab.reload()
  slide(tab, "3R")
  expect earned(tab) == "You have 2 of 54 stars."
}

test "choosing the open sky keeps its game, even over one that this tab never heard of" {
  tab = open_game()
  slide(tab, "1L")
  tab.press("down")
  tab.click("Hint")
  tab.store(:local, "game", `{"title":"Virga","moves":[]}`, is_heard: false)
  choose(tab, "First Drop")
  expect tab.count(css(".chosen, .hinted")) == 2
  tab.reload()
  expect game(tab) == ["First Drop", "1"] and stars_of(tab, "First Drop") == 0
}
