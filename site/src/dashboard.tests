import test_tabs { BrowserTab, css, role, wait }
import ./helpers { card_stars, choose, ground, is_hinted, layer, moves, open_game, slide, stars_of }

with test_tabs

fn figures(tab: BrowserTab) -> List<Text> { tab.texts(css("#moves, #par, #water")) }

test "the figures follow the water from the cloud to the air and the ground" {
  tab = open_game()
  expect figures(tab) == ["0", "1", "3 in clouds + 2 in the air + 0 landed = 5"]
  slide(tab, "3L")
  expect figures(tab) == ["1", "1", "2 in clouds + 3 in the air + 0 landed = 5"]
  slide(tab, "3L 3L")
  expect figures(tab) == ["3", "1", "0 in clouds + 5 in the air + 0 landed = 5"]
  tab.click("Restart")
  slide(tab, "3R")
  expect figures(tab) == ["1", "1", "2 in clouds + 2 in the air + 1 landed = 5"]
  expect [".beads span", ".beads .in-air", ".beads .on-ground"].map(beads => tab.count(css(beads)))
    == [5, 2, 1]
}

test "Undo takes back one move at a time, rain and all" {
  tab = open_game()
  expect tab.is_disabled("Undo") and tab.is_disabled("Restart")
  slide(tab, "3L 1R")
  tab.click("Undo")
  expect layer(tab, 1) == "dry, dry, cloud of 2, dry, dry"
  expect layer(tab, 2) == "dry, dry, damp, dry, dry"
  tab.click("Undo")
  expect layer(tab, 3) == "dry, damp, dry, dry, dry"
  expect figures(tab)[0] == "0" and tab.is_disabled("Undo")
}

test "Undo while the winning drop is still falling leaves the game open" {
  tab = open_game()
  tab.click("Slide layer 3 right")
  wait(400ms)
  tab.click("Undo")
  wait(2s)
  expect ground(tab) == "Ground: sand, sand, garden that needs 1, sand, sand"
  expect tab.is_enabled("Slide layer 1 left")
}

test "Undo doesn't reach back past a restart" {
  tab = open_game()
  slide(tab, "3L 1R")
  tab.click("Restart")
  slide(tab, "2L")
  tab.click("Undo")
  expect layer(tab, 1) == "dry, dry, cloud of 3, dry, dry" and tab.is_disabled("Undo")
}

test "following the lit arrow wins the hardest level in par" {
  tab = open_game()
  choose(tab, "Petrichor")
  for left in reverse 1..=7 {
    tab.click("Hint")
    arrow = tab.name_of(css(".hinted"))
    expect tab.texts(css("#hint"))
      == ["{arrow}. You can win in {left.with_noun("move", "moves")} from here."]
    tab.click(arrow)
    expect tab.count(css(".hinted")) == 0
  }

  wait(2s)
  expect tab.is_visible("7 moves, with a hint. Win without one for three stars.")
  expect tab.is_disabled("Hint")
}

test "a hint owns up when the game can't be won, and goes once the sky changes" {
  tab = open_game()
  slide(tab, "1L 1L")
  tab.click("Hint")
  expect tab.texts(css("#hint mark")) == ["There's no way to win from here. Undo 1 move."]
  expect tab.count(css(".hinted")) == 0
  tab.click("Undo")
  expect tab.count(css("#hint mark")) == 0
}

test "a hint of either kind makes the game hinted, and Undo doesn't take it back" {
  tab = open_game()
  choose(tab, "Virga")
  slide(tab, "2L 2L")
  expect not is_hinted(tab)
  tab.click("Hint")
  expect tab.texts(css("#hint")) == ["There's no way to win from here. Undo 1 move."]
  expect is_hinted(tab)
  for _ in 0..2 { tab.click("Undo") }

  expect moves(tab) == "0" and is_hinted(tab)
  slide(tab, "1R 1R 2R")
  expect card_stars(tab) == 2
}

test "Restart and opening a sky afresh each begin a game with no hint against it" {
  tab = open_game()
  choose(tab, "Virga")
  expect tab.is_disabled("Restart")
  tab.click("Hint")
  expect is_hinted(tab) and tab.is_enabled("Restart") and tab.is_disabled("Undo")
  tab.click("Restart")
  expect tab.count(css("#hint mark")) == 0 and not is_hinted(tab) and tab.is_disabled("Restart")
  tab.click("Hint")
  choose(tab, "Virga")
  expect is_hinted(tab)
  choose(tab, "First Drop")
  choose(tab, "Virga")
  expect not is_hinted(tab) and stars_of(tab, "Virga") == 0
  slide(tab, "1R 1R 2R")
  expect card_stars(tab) == 3
}

test "a lost game is hinted until it's tried again" {
  tab = open_game()
  tab.press("h")
  slide(tab, "1L 1L 1L")
  expect is_hinted(tab)
  tab.click("Try again")
  expect not is_hinted(tab)
}

test "the Hint button's tooltip and the help say what a hint costs" {
  tab = open_game()
  tab.hover("Hint")
  wait(1s)
  expect tab.texts(role(:tooltip)) == ["With a hint, two stars at most"] and not is_hinted(tab)
  tab.click("How to play")
  expect tab.has_text(role(:dialog), "a win that used one earns two stars at most.")
}
