import test_tabs { BrowserTab, css, role, wait }
import ./helpers { choose, ground, layer, open_game, slide }

with test_tabs

fn card(tab: BrowserTab) -> List<Text> { tab.texts(css(".ending h3, .ending p")) }

test "a win is announced once the drop has landed, and leads to the next level" {
  tab = open_game()
  tab.click("Slide layer 3 right")
  wait(500ms)
  expect card(tab).is_empty()
  wait(1s)
  expect card(tab) == ["The rain has landed", "1 move, and it can't be done in fewer."]
  expect tab.is_visible(role(:img, "3 stars")) and tab.count(css(".ending .earned")) == 3
  tab.press("enter")
  expect tab.texts(css("h2, #moves, #par")) == ["Virga", "0", "3"]
  expect card(tab).is_empty()
}

test "a slower win earns fewer stars" {
  tab = open_game()
  slide(tab, "1L 1R 3R")
  expect card(tab) == ["The rain has landed", "3 moves. It can be done in 1."]
  expect tab.is_visible(role(:img, "1 star"))
}

test "one move over par isn't called the fewest, and hints and Undo cost nothing" {
  tab = open_game()
  slide(tab, "2L 3R")
  expect card(tab) == ["The rain has landed", "2 moves. It can be done in 1."]
  expect tab.is_visible(role(:img, "2 stars"))
  tab.click("Undo")
  tab.click("Undo")
  tab.click("Hint")
  slide(tab, "3R")
  expect card(tab) == ["The rain has landed", "1 move, and it can't be done in fewer."]
  expect tab.is_visible(role(:img, "3 stars"))
}

test "when the clouds run out, the player can try again" {
  tab = open_game()
  slide(tab, "1L 1L 1L")
  expect card(tab) == ["The clouds are spent", "A garden is still thirsty."]
  tab.click("Try again")
  expect layer(tab, 1) == "dry, dry, cloud of 3, dry, dry" and card(tab).is_empty()
}

test "a drop on the hay loses, and Undo dries it" {
  tab = open_game()
  choose(tab, "Make Hay")
  slide(tab, "3L 3R")
  expect card(tab) == ["The hay is wet", "One drop is enough to spoil it."]
  expect ground(tab) == "Ground: garden that needs 1, wet hay, hay, puddle, sand"
  tab.click("Undo")
  expect card(tab).is_empty()
  expect ground(tab) == "Ground: garden that needs 1, hay, hay, sand, sand"
}

test "the last level leads back to the list" {
  tab = open_game()
  choose(tab, "Petrichor")
  slide(tab, "1L 3L 3L 1R 1L 4R 3R")
  tab.click("Choose a sky")
  expect tab.is_visible("Petrichor, 3 stars")
}

test "on a phone that's on its side, the sound and the list can be reached after a win" {
  tab = open_game()
  tab.resize(667, 375)
  slide(tab, "3R")
  tab.click("Turn sound off")
  expect tab.is_visible("Turn sound on")
  tab.click("Sky 1 of 18")
  expect tab.is_visible(role(:dialog, "Choose a sky"))
}
