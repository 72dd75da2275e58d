import test_tabs { BrowserTab, css, role, wait }
import ./helpers {
  choose, draw, drawn, earned, edit_entry, game, link_to, list_button, moves, open_game, open_maker,
  press_all, slide, verdict, water,
}
import ./made/helpers as made { par_four }

with test_tabs

const blank = ". . . . . / . . . . . / . . . . . / _ _ _ _ _"

test "a sky that's drawn can be played and won, for stars that aren't among the 54" {
  tab = open_game()
  open_maker(tab)
  expect drawn(tab) == blank and tab.is_disabled("Play")
  draw(tab, par_four)
  expect drawn(tab) == par_four and verdict(tab) == "Par 4."
  tab.click("Play")
  expect tab.texts(css("#skies, h2, #moves, #par")) == ["Made sky", "A Nameless Sky", "0", "4"]
  slide(tab, "1L 1R 2R 2L")
  expect tab.is_visible(role(:img, "3 stars")) and tab.is_visible("Choose a sky")
  expect earned(tab) == "You have 0 of 54 stars."
}

test "the open sky's start can be copied and resized, and its game is left alone" {
  tab = open_game()
  choose(tab, "Petrichor")
  slide(tab, "1L 3L")
  open_maker(tab)
  tab.click("Copy the open sky")
  expect drawn(tab) == "4 . . . . 5 / * . . . . . / . . o . . ~ / ~ . o . . . / H 1 H H 2 _"
  expect verdict(tab) == "Par 7." and tab.value("Name") == "Petrichor"
  tab.click("Add a layer")
  expect verdict(tab) == "Par 8."
  expect tab.is_disabled("Add a layer") and tab.is_disabled("Add a column")
  tab.click(css("dialog button", text: "Undo"))
  tab.click("Take a column away")
  expect drawn(tab) == "4 . . . . / * . . . . / . . o . . / ~ . o . . / H 1 H H 2"
  expect verdict(tab) == "Par 8."
  tab.click("Add a column")
  expect drawn(tab) == "4 . . . . . / * . . . . . / . . o . . . / ~ . o . . . / H 1 H H 2 _"
  tab.click("Close")
  expect game(tab) == ["Petrichor", "2"]
  tab.reload()
  expect game(tab) == ["Petrichor", "2"]
}

test "a sky can be cut down to three columns and two layers, and no further" {
  tab = open_game(address: link_to("One", par_four))
  edit_entry(tab, "One")
  for _ in 0..2 {
    tab.click("Take a column away")
    expect verdict(tab) == "Par 4."
  }

  tab.click("Take a layer away")
  expect drawn(tab) == ". . 5 / . . . / _ H 1" and verdict(tab) == "Par 3."
  expect tab.is_disabled("Take a column away") and tab.is_disabled("Take a layer away")
}

test "Undo takes back a copy with its name, and leaves a name that was typed after a piece" {
  tab = open_game()
  open_maker(tab)
  undo = css("dialog button", text: "Undo")
  draw(tab, "7 / . / . / _")
  draw(tab, "7 / . / . / _")
  tab.type("Name", "My sky")
  tab.click("Copy the open sky")
  tab.click(undo)
  expect drawn(tab) == "7{blank[1..]}" and tab.value("Name") == "My sky"
  tab.click(undo)
  expect drawn(tab) == blank and tab.value("Name") == "My sky" and tab.is_disabled(undo)
}

test "the name's field holds thirty characters, however long each one is" {
  tab = open_game()
  open_maker(tab)
  tab.type("Name", "🌧".repeat(32))
  expect tab.value("Name") == "🌧".repeat(30)
}

test "a long name is cut at the same place, whether it's typed or pasted" {
  set_time_limit(2m)
  (long, name) = each(
    ("The long dry road back to the garden", "The long dry road back to the"),
    ("Rain on the roof of my little house", "Rain on the roof of my little"),
    ("Rain on the roof of the old barn", "Rain on the roof of the old ba"),
  )

  tab = open_game()
  open_maker(tab)
  draw(tab, par_four)
  tab.type("Name", long)
  tab.click("Play")
  expect game(tab) == [name, "0"]
  open_maker(tab)
  tab.type("Name", "")
  tab.paste("Name", long)
  tab.click("Play")
  expect game(tab) == [name, "0"]
}

test "Play carries on an unfinished game in the same sky, and starts a finished one afresh" {
  set_time_limit(2m)
  tab = open_game()
  open_maker(tab)
  draw(tab, par_four)
  tab.click("Play")
  slide(tab, "1L")
  open_maker(tab)
  tab.type("Name", " Two ")
  tab.click("Play")
  tab.reload()
  expect game(tab) == ["Two", "1"] and water(tab) == "4 in clouds + 1 in the air + 0 landed = 5"
  slide(tab, "1L 1L 1L 1L")
  open_maker(tab)
  tab.click("Play")
  expect moves(tab) == "0"
}

test "two tabs share the draft, and Undo in one never takes back the other's work" {
  (first, second) = (open_game(), open_game())
  open_maker(first)
  open_maker(second)
  draw(first, "1 / . / . / _")
  draw(second, ". 2 / . / . / _")
  expect drawn(first) == "1 2{blank[3..]}"
  expect first.is_disabled(css("dialog button", text: "Undo"))
}

test "a saved draft that can't be read gives way to a blank one" {
  tab = open_game()
  tab.store(:local, "draft", each("\{", `{"name":"","chart":"9\n1"}`))
  tab.reload()
  open_maker(tab)
  expect drawn(tab) == blank
}

// Presses Tab until the target has the focus, and then Enter.
fn enter_by_keys(tab: BrowserTab, target: Str) {
  tab_to(tab, target)
  tab.press("enter")
}

fn tab_to(tab: BrowserTab, target: Str) {
  for _ in 0..40 {
    if tab.is_focused(target) { return }
    tab.press("tab")
  }

  panic("Tab never got there")
}

test "a sky can be made, mended and played with keys alone" {
  set_time_limit(2m)
  tab = open_game()
  enter_by_keys(tab, list_button())
  enter_by_keys(tab, "Make a sky")
  expect verdict(tab) == "It needs a garden."
  press_all(tab, "down down down down right h right 1 right shift+h")
  expect verdict(tab) == "It needs a cloud."
  press_all(tab, "left up up up up 3")
  expect verdict(tab) == "It can't be won." and tab.is_disabled("Play")
  expect tab.is_disabled("Copy link")
  tab.press("5")
  expect verdict(tab) == "Par 4."
  enter_by_keys(tab, "Take a layer away")
  expect verdict(tab) == "Par 3."
  tab.press("z")
  tab.reload()
  enter_by_keys(tab, list_button())
  enter_by_keys(tab, "Make a sky")
  expect drawn(tab) == par_four
  enter_by_keys(tab, "Play")
  press_all(tab, "down left right down right left")
  wait(2s)
  expect game(tab) == ["A Nameless Sky", "4"] and tab.is_visible(role(:img, "3 stars"))
  expect water(tab) == "1 in clouds + 3 in the air + 1 landed = 5"
  expect earned(tab) == "You have 0 of 54 stars."
}

test "keys choose a piece and place it, and a mark that doesn't suit its cell does nothing" {
  tab = open_game()
  open_maker(tab)
  press_all(tab, "tab right shift+tab enter right o right * right ~ right h 0 ctrl+2")
  press_all(tab, "down down down 4 o space")
  expect drawn(tab) == "6 o * ~ . / . . . . . / . . . . . / _ _ _ _ 1"
  tab.press_in("Name", "z")
  expect tab.value("Name") == "z" and drawn(tab).ends_with("1")
}

test "no key in the maker reaches the game, even once the button that had the focus is disabled" {
  tab = open_game()
  slide(tab, "1L")
  open_maker(tab)
  tab.press_in("Add a column", "enter")

  // Frames have to pass before a browser takes the focus from a disabled button.
  wait(1s)
  tab.press("z")
  expect drawn(tab) == blank
  press_all(tab, "r z down left left")
  expect moves(tab) == "1"
}
