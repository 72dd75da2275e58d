import test_tabs { css }
import ./helpers { hold, layer, moves, open_game, slide, track }

with test_tabs

test "a drag moves a layer by one cell, however far it goes, and only once it's let go" {
  tab = open_game()
  hold(tab, 3, each(-0.5, -2.2))
  expect moves(tab) == "0"
  tab.pointer_up()
  expect moves(tab) == "1" and layer(tab, 3) == "damp, dry, damp, dry, dry"
}

test "a click, a short drag and a drag that comes back make no move" {
  tab = open_game()
  tab.click(track(1))
  hold(tab, 1, 0.3)
  tab.pointer_up()
  hold(tab, 1, 1.0)
  tab.point_at(track(1), tab.bounding_box(track(1)).width / 2.0, 20.0)
  tab.pointer_up()
  expect moves(tab) == "0" and tab.count(css(".held")) == 0
}

test "a drag that strays out of its layer still moves that layer" {
  tab = open_game()
  hold(tab, 1, 0.1)
  tab.point_at(track(1), 800.0, 330.0)
  tab.pointer_up()
  expect layer(tab, 1) == "dry, dry, dry, cloud of 2, dry"
}

test "a touch that's interrupted makes no move, and the next one does" {
  tab = open_game()
  tab.finger_down(track(3), 300.0, 20.0)
  tab.finger_move(track(3), 480.0, 20.0)
  expect tab.count(css(".held")) == 1
  tab.cancel_touch()
  expect moves(tab) == "0" and tab.count(css(".held")) == 0
  tab.finger_down(track(3), 300.0, 20.0)
  tab.finger_move(track(3), 480.0, 20.0)
  tab.finger_up()
  expect moves(tab) == "1"
}

test "of two fingers at once, only the first moves a layer" {
  tab = open_game()
  tab.finger_down(track(1), 300.0, 20.0)
  tab.finger_down(track(3), 300.0, 20.0, finger: 2)
  tab.finger_move(track(1), 120.0, 20.0)
  tab.finger_move(track(3), 480.0, 20.0, finger: 2)
  tab.finger_up(finger: 2)
  expect moves(tab) == "0"
  tab.finger_up()
  expect moves(tab) == "1" and layer(tab, 1) == "dry, cloud of 2, dry, dry, dry"
}

test "Undo in the middle of a drag ends the drag" {
  tab = open_game()
  slide(tab, "1L")
  hold(tab, 3, 1.0)
  tab.press_in("Undo", "enter")
  tab.pointer_up()
  expect moves(tab) == "0"
}

test "nothing can be dragged once the game is over" {
  tab = open_game()
  slide(tab, "3R")
  hold(tab, 1, 1.0)
  expect tab.count(css(".held")) == 0
  tab.pointer_up()
  expect moves(tab) == "1"
}
