import test_tabs { BrowserTab, css, role, wait }
import ./helpers {
  card_stars, choose, earned, ground, is_hinted, layer, open_game, peek, slide, stars_of,
}

with test_tabs

fn card(tab: BrowserTab) -> List<Text> { tab.texts(css(".ending h3, .ending p")) }

test "a win is announced once the drop has landed, and leads to the next level" {
  tab = open_game()
  tab.click("Slide layer 3 right")
  wait(500ms)
  expect card(tab).is_empty()
  wait(1s)
  expect card(tab) == ["The rain has landed", "1 move, and it can't be done in fewer."]
  expect tab.is_visible(role(:img, "3 stars")) and tab.count(css(".ending .earned")) == 3
  tab.press("enter")
  expect tab.texts(css("h2, #moves, #par")) == ["Virga", "0", "3"]
  expect card(tab).is_empty()
}

test "a slower win earns fewer stars" {
  tab = open_game()
  slide(tab, "1L 1R 3R")
  expect card(tab) == ["The rain has landed", "3 moves. It can be done in 1."]
  expect tab.is_visible(role(:img, "1 star"))
}

test "one move over par isn't called the fewest, and Undo costs nothing" {
  tab = open_game()
  slide(tab, "2L 3R")
  expect card(tab) == ["The rain has landed", "2 moves. It can be done in 1."]
  expect tab.is_visible(role(:img, "2 stars"))
  tab.click("Undo")
  tab.click("Undo")
  slide(tab, "3R")
  expect card(tab) == ["The rain has landed", "1 move, and it can't be done in fewer."]
  expect tab.is_visible(role(:img, "3 stars"))
}

test "a hinted win in par earns two stars, and can be bettered but never lowers the list's" {
  set_time_limit(2m)
  tab = open_game()
  tab.click("Hint")
  expect tab.texts(css("#hint")) == ["Slide layer 3 right. You can win in 1 move from here."]
  expect is_hinted(tab)
  slide(tab, "3R")
  expect card(tab)[1] == "1 move, with a hint. Win without one for three stars."
  expect card_stars(tab) == 2 and earned(tab) == "You have 2 of 54 stars."
  expect stars_of(tab, "First Drop") == 2

  tab.click("Restart")
  expect not is_hinted(tab)
  slide(tab, "3R")
  expect card(tab)[1] == "1 move, and it can't be done in fewer." and card_stars(tab) == 3

  tab.click("Restart")
  tab.press("h")
  slide(tab, "3R")
  expect card_stars(tab) == 2 and earned(tab) == "You have 3 of 54 stars."
}

test "a hint costs a slower win nothing more" {
  tab = open_game()
  tab.click("Hint")
  slide(tab, "2L 3R")
  expect card(tab)[1] == "2 moves. It can be done in 1." and card_stars(tab) == 2
  expect earned(tab) == "You have 2 of 54 stars."
  tab.click("Restart")
  tab.click("Hint")
  slide(tab, "1L 1R 2R")
  expect card(tab)[1] == "3 moves. It can be done in 1." and card_stars(tab) == 1
  expect earned(tab) == "You have 2 of 54 stars."
}

test "a forecast is free, and so is asking for a hint once the game is lost or won" {
  tab = open_game()
  tab.press("down")
  peek(tab, "right")
  expect tab.count(css(".held")) == 1
  for key in ["right", "shift"] { tab.key_up(key) }

  slide(tab, "1L 1L 1L")
  tab.press("h")
  expect tab.count(css("#hint mark")) == 0 and not is_hinted(tab)
  for _ in 0..3 { tab.click("Undo") }

  slide(tab, "3R")
  tab.press("h")
  expect card_stars(tab) == 3 and not is_hinted(tab)
}

test "when the clouds run out, the player can try again" {
  tab = open_game()
  slide(tab, "1L 1L 1L")
  expect card(tab) == ["The clouds are spent", "A garden is still thirsty."]
  tab.click("Try again")
  expect layer(tab, 1) == "dry, dry, cloud of 3, dry, dry" and card(tab).is_empty()
}

test "a drop on the hay loses, and Undo dries it" {
  tab = open_game()
  choose(tab, "Make Hay")
  slide(tab, "3L 3R")
  expect card(tab) == ["The hay is wet", "One drop is enough to spoil it."]
  expect ground(tab) == "Ground: garden that needs 1, wet hay, hay, puddle, sand"
  tab.click("Undo")
  expect card(tab).is_empty()
  expect ground(tab) == "Ground: garden that needs 1, hay, hay, sand, sand"
}

test "the last level leads back to the list" {
  tab = open_game()
  choose(tab, "Petrichor")
  slide(tab, "1L 3L 3L 1R 1L 4R 3R")
  tab.click("Choose a sky")
  expect tab.is_visible("Petrichor, 3 stars")
}

test "on a phone that's on its side, the sound and the list can be reached after a win" {
  tab = open_game()
  tab.resize(667, 375)
  slide(tab, "3R")
  tab.click("Turn sound off")
  expect tab.is_visible("Turn sound on")
  tab.click("Sky 1 of 18")
  expect tab.is_visible(role(:dialog, "Choose a sky"))
}
