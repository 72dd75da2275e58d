import test_tabs { BoundingBox, css, in_row, role, wait }
import ./helpers {
  card_stars, choose, confirm_removal, draw, drawn, earned, game, link_to, listed, open_game,
  open_list, open_maker, play_as, remove, remove_by, slide, stars_of, verdict, water,
}
import ./made/helpers as made { par_four, par_three, with_cloud_of }

with test_tabs

test "skies of one name are separate from each other, and from the one of the eighteen" {
  set_time_limit(2m)
  tab = open_game()
  open_maker(tab)
  tab.click("Copy the open sky")
  tab.click("Play")
  slide(tab, "3R")
  expect listed(tab) == ["First Drop, 3 stars"] and earned(tab) == "You have 0 of 54 stars."
  expect stars_of(tab, "First Drop") == 0
  tab.click("Choose a sky")
  tab.click("Make a sky")
  tab.click(css("dialog button", text: "Undo"))
  draw(tab, par_four)
  play_as(tab, "First Drop")
  slide(tab, "1L")
  tab.reload()
  expect tab.texts(css("#skies, h2, #moves, #par")) == ["Made sky", "First Drop", "1", "4"]
  expect listed(tab) == ["First Drop, 0 stars", "First Drop, 3 stars"]
}

test "a sky has one entry under its latest name, and removing that keeps its score and its game" {
  set_time_limit(2m)
  tab = open_game()
  open_maker(tab)
  draw(tab, par_four)
  play_as(tab, "One")
  slide(tab, "1L 1L 1R 1R 3R")
  open_maker(tab)
  play_as(tab, "Two")
  expect listed(tab) == ["Two, 2 stars"]
  slide(tab, "1L")
  remove(tab, "Two")
  open_maker(tab)
  draw(tab, with_cloud_of(4))
  tab.reload()
  expect game(tab) == ["Two", "1"] and water(tab) == "4 in clouds + 1 in the air + 0 landed = 5"
  expect listed(tab) == []
  open_maker(tab)
  draw(tab, par_four)
  tab.click("Play")
  expect listed(tab) == ["Two, 2 stars"] and game(tab) == ["Two", "1"]
}

test "winning a sky that's been removed earns its stars, and doesn't list it again" {
  set_time_limit(2m)
  tab = open_game(address: link_to("Two", par_three))
  slide(tab, "1L")
  remove(tab, "Two")
  slide(tab, "1R 2R")
  expect card_stars(tab) == 3 and listed(tab) == []
  tab.reload()
  expect game(tab) == ["First Drop", "0"] and listed(tab) == []
  tab.visit(link_to("Two", par_three))
  expect game(tab) == ["Two", "0"] and listed(tab) == ["Two, 3 stars"]
}

test "a made sky's hinted win earns two stars, and typing H for hay is no hint" {
  set_time_limit(2m)
  tab = open_game()
  open_maker(tab)
  tab.press_in(css("#cell-1-3"), "h")
  expect drawn(tab).ends_with("_ H _ _ _") and tab.stored(:local, "game") is none
  draw(tab, par_four)
  tab.click("Play")
  tab.click("Hint")
  slide(tab, "1L 1R 2R 2L")
  expect tab.is_visible("4 moves, with a hint. Win without one for three stars.")
  expect listed(tab) == ["A Nameless Sky, 2 stars"] and earned(tab) == "You have 0 of 54 stars."
}

test "an entry can be played, shared and edited, and only playing brings it to the top" {
  set_time_limit(2m)
  tab = open_game(address: link_to("One", par_four))
  tab.visit(link_to("Two", with_cloud_of(6)))
  open_list(tab)
  tab.click(in_row("One", "Copy link"))
  expect tab.copied() == tab.value("Link") and tab.value("Link").ends_with(link_to("One", par_four))
  tab.click(in_row("One", "Edit"))
  expect drawn(tab) == par_four and tab.value("Name") == "One" and verdict(tab) == "Par 4."
  tab.click("Close")
  expect game(tab) == ["Two", "0"] and listed(tab) == ["Two, 0 stars", "One, 0 stars"]
  open_list(tab)
  tab.click("One, 0 stars")
  expect game(tab) == ["One", "0"] and listed(tab) == ["One, 0 stars", "Two, 0 stars"]
}

const question = `Remove "Two"?`

test "Remove asks first, and only the question's own Remove removes the sky" {
  set_time_limit(2m)
  tab = open_game(address: link_to("Two", par_three))
  slide(tab, "1L 1R 2R")
  choose(tab, "Virga")
  open_list(tab)
  tab.click(in_row("Two", "Remove"))
  expect tab.is_visible(question) and tab.is_focused("Keep")
  tab.click("Keep")
  expect not tab.is_visible(question) and tab.is_focused(in_row("Two", "Remove"))
  tab.reload()
  expect listed(tab) == ["Two, 3 stars"]
  open_list(tab)
  remove_by(tab, in_row("Two", "Remove"))
  expect tab.count(css("#yours li")) == 0 and tab.is_focused(css("#yours"))
  tab.reload()
  expect listed(tab) == []
  tab.visit(link_to("Two", par_three))
  expect listed(tab) == ["Two, 3 stars"]
}

type Slip = click | double_click | held_enter | held_space
type Exit = escape | link | reload

test "no slip on an entry's Remove loses its sky, and nor does leaving the question" {
  set_time_limit(2m)
  (slip, exit) = each(
    (Slip.click, Exit.escape),
    (:click, :link),
    (:click, :reload),
    (:double_click, :escape),
    (:held_enter, :escape),
    (:held_space, :escape),
  )

  tab = open_game(address: link_to("Two", par_three))
  open_list(tab)
  button = in_row("Two", "Remove")
  match slip {
    :click => tab.click(button)
    :double_click => tab.double_click(button)
    :held_enter | :held_space => {
      key = if slip == :held_enter { "enter" } else { "space" }
      tab.focus(button)
      tab.key_down(key)
      for _ in 0..5 { tab.key_repeat(key) }

      tab.key_up(key)
    }
  }

  expect tab.is_visible(question)
  match exit {
    :escape => {
      tab.press("escape")
      tab.click("Close")
    }
    // A link closes the list.
    :link => tab.visit(link_to("One", par_four))
    :reload => tab.reload()
  }

  expect not tab.is_visible(question) and listed(tab).has("Two, 0 stars")
}

test "no one button in the list takes a sky off it" {
  set_time_limit(2m)
  tab = open_game(address: link_to("Two", par_three))
  open_list(tab)
  for number in 1..=tab.count(css("#yours li > button")) {
    tab.click(css("#yours li > button:nth-of-type({number})"))
    tab.reload()
    expect listed(tab) == ["Two, 0 stars"]
    open_list(tab)
  }
}

test "a double click or tap keeps the sky, even if the question's Remove comes up under it" {
  set_time_limit(2m)
  tab = open_game(address: link_to("One", par_four))
  for drops in 6..=9 { tab.visit(link_to("Cloud of {drops}", with_cloud_of(drops))) }

  tab.visit(link_to("Two", par_three))
  tab.resize(320, 568)
  open_list(tab)
  (button, answer) = (in_row("Two", "Remove"), confirm_removal())
  tab.click(button)
  wait(1s)
  danger = tab.bounding_box(answer)
  tab.click("Keep")
  tab.scroll_by(button, 0.0, tab.bounding_box(button).y - danger.y)
  wait(1s)
  box = tab.bounding_box(button)
  (x, y) = (box.x + box.width / 2.0, box.y + box.height / 2.0)
  expect danger.overlaps(BoundingBox { x, y, width: 1.0, height: 1.0 })
  if each(false, true) {
    tab.tap(button)
    tab.tap(answer)
  } else {
    tab.double_click(button)
  }

  expect tab.is_visible(question) and tab.count(css("#yours li")) == 6
}

test "the question before a removal stays about its sky as another tab changes the list, and goes with it" {
  set_time_limit(2m)
  tab = open_game(address: link_to("Two", par_three))
  open_list(tab)
  tab.click("Remove")
  other = open_game(address: link_to("One", par_four))
  tab.click(confirm_removal())
  expect listed(other) == ["One, 0 stars"]
  tab.click("Remove")
  expect tab.is_visible(`Remove "One"?`)
  remove(other, "One")
  expect not tab.is_visible(`Remove "One"?`) and tab.is_visible("Make a sky")
}
