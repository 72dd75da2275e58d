import test_tabs { css, wait }
import ./helpers { card_stars, choose, ground, layer, open_game, press_all, slide, water }

with test_tabs

test "the page opens on the first level" {
  tab = open_game()
  expect tab.texts(css("h2")) == ["First Drop"]
  expect layer(tab, 1) == "dry, dry, cloud of 3, dry, dry"
  expect layer(tab, 3) == "dry, damp, dry, dry, dry"
  expect ground(tab) == "Ground: sand, sand, garden that needs 1, sand, sand"
}

test "an arrow slides its own layer its own way, and then the rain falls" {
  tab = open_game()
  slide(tab, "3L")
  expect layer(tab, 1) == "dry, dry, cloud of 2, dry, dry"
  expect layer(tab, 3) == "damp, dry, damp, dry, dry"
}

test "doing what the first level says waters its garden, and ends the game" {
  tab = open_game()
  slide(tab, "3R")
  expect ground(tab) == "Ground: sand, sand, watered garden, sand, sand"
  expect tab.is_disabled("Slide layer 1 left")
}

test "First Drop is won as README.md shows, by a click or by keys" {
  tab = open_game()
  if each(false, true) { press_all(tab, "down down down right") } else { slide(tab, "3R") }
  wait(2s)
  expect [1, 2, 3].map(number => layer(tab, number))
    == ["dry, dry, cloud of 2, dry, dry", "dry, dry, damp, dry, dry", "dry, dry, damp, dry, dry"]
  expect water(tab) == "2 in clouds + 2 in the air + 1 landed = 5" and card_stars(tab) == 3
  expect tab.is_visible("1 move, and it can't be done in fewer.") and tab.is_visible("Next sky")
}

test "random clicks and keys don't break the page" {
  set_time_limit(2m)
  open_game().run_random_steps(80)
}

test "cold air gathers two drops, and the new cloud keeps both until the next move" {
  tab = open_game()
  choose(tab, "A New Cloud")
  expect layer(tab, 2) == "dry, cold, dry, dry, dry"
  slide(tab, "3R")
  expect layer(tab, 2) == "dry, cold with 1 drop, dry, dry, dry"
  slide(tab, "3R")
  expect layer(tab, 2) == "dry, cloud of 2, dry, dry, dry"
  slide(tab, "2R")
  expect layer(tab, 2) == "dry, dry, cloud of 1, dry, dry"
  expect ground(tab) == "Ground: sand, sand, watered garden, sand, sand"
}
