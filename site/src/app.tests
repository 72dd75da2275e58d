import test_tabs { css }
import ./helpers { choose, ground, layer, open_game, slide }

with test_tabs

test "the page opens on the first level" {
  tab = open_game()
  expect tab.texts(css("h2")) == ["First Drop"]
  expect layer(tab, 1) == "dry, dry, cloud of 3, dry, dry"
  expect layer(tab, 3) == "dry, damp, dry, dry, dry"
  expect ground(tab) == "Ground: sand, sand, garden that needs 1, sand, sand"
}

test "an arrow slides its own layer its own way, and then the rain falls" {
  tab = open_game()
  slide(tab, "3L")
  expect layer(tab, 1) == "dry, dry, cloud of 2, dry, dry"
  expect layer(tab, 3) == "damp, dry, damp, dry, dry"
}

test "doing what the first level says waters its garden, and ends the game" {
  tab = open_game()
  slide(tab, "3R")
  expect ground(tab) == "Ground: sand, sand, watered garden, sand, sand"
  expect tab.is_disabled("Slide layer 1 left")
}

test "random clicks and keys don't break the page" {
  set_time_limit(2m)
  open_game().run_random_steps(80)
}

test "cold air gathers two drops, and the new cloud keeps both until the next move" {
  tab = open_game()
  choose(tab, "A New Cloud")
  expect layer(tab, 2) == "dry, cold, dry, dry, dry"
  slide(tab, "3R")
  expect layer(tab, 2) == "dry, cold with 1 drop, dry, dry, dry"
  slide(tab, "3R")
  expect layer(tab, 2) == "dry, cloud of 2, dry, dry, dry"
  slide(tab, "2R")
  expect layer(tab, 2) == "dry, dry, cloud of 1, dry, dry"
  expect ground(tab) == "Ground: sand, sand, watered garden, sand, sand"
}
