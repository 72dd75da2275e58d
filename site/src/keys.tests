import test_tabs { BrowserTab, css, role, wait }
import ./helpers { choose, hold, layer, moves, open_game }

with test_tabs

fn press_all(tab: BrowserTab, keys: Str) {
  for key in keys.words() { tab.press(key) }
}

test "a level can be won and left with the keyboard alone" {
  tab = open_game()
  press_all(tab, "down down down down")
  expect tab.texts(css("#chosen")) == ["Layer 3: dry, damp, dry, dry, dry"]
  expect tab.count(css(".layer:nth-child(3) .chosen")) == 1
  tab.press("right")
  wait(2s)
  tab.press("enter")
  expect tab.texts(css("h2")) == ["Virga"]
  press_all(tab, "down down up left")
  expect layer(tab, 1) == "cloud of 3, dry, dry, dry, dry"
}

test "the first arrow key makes no move, and nor does a held key's repeat" {
  tab = open_game()
  tab.press("left")
  expect moves(tab) == "0" and tab.count(css(".chosen")) == 1
  tab.key_down("left")
  tab.key_repeat("left")
  tab.key_up("left")
  expect moves(tab) == "1"
}

test "the choice of a low layer doesn't outlast a tall sky" {
  tab = open_game()
  choose(tab, "High Summer")
  press_all(tab, "down down down down down")
  choose(tab, "Virga")
  press_all(tab, "right right")
  expect layer(tab, 1) == "dry, dry, cloud of 3, dry, dry"
}

test "the keys for a hint, Undo and Restart do what the help says" {
  tab = open_game()
  press_all(tab, "z h")
  expect tab.name_of(css(".hinted")) == "Slide layer 3 right"
  press_all(tab, "up left left left z")
  expect moves(tab) == "2"
  tab.press("ctrl+z")
  expect moves(tab) == "1"
  press_all(tab, "left r")
  expect moves(tab) == "0"
}

test "Escape cancels a drag, and a key's move replaces one" {
  tab = open_game()
  hold(tab, 3, 1.0)
  tab.press("escape")
  tab.pointer_up()
  expect moves(tab) == "0"
  hold(tab, 3, 1.0)
  press_all(tab, "up left")
  tab.pointer_up()
  expect moves(tab) == "1" and layer(tab, 3) == "dry, damp, dry, dry, dry"
}

test "keys don't reach the game while the help is open" {
  tab = open_game()
  tab.click("How to play")
  expect tab.is_visible(role(:dialog, "How to play"))
  press_all(tab, "down left left escape")
  expect moves(tab) == "0" and not tab.is_visible(role(:dialog, "How to play"))
}

test "once the game is over, the keys make no move and give no hint" {
  tab = open_game()
  press_all(tab, "down down down right")
  wait(2s)
  press_all(tab, "left h")
  expect moves(tab) == "1" and tab.count(css("#hint mark")) == 0
  expect tab.is_visible("1 move, and it can't be done in fewer.")
}
