// What becomes of the game in hand when a sky is chosen, and when one comes by a link.
import test_tabs { css }
import ./helpers {
  choose, edit_entry, game, is_hinted, link_to, moves, open_game, open_list, slide,
}
import ./made/helpers as made { par_four }

with test_tabs

test "choosing the open sky leaves its hint and its chosen layer, and its link clears them" {
  set_time_limit(2m)
  tab = open_game(address: link_to("One", par_four))
  slide(tab, "1L")
  tab.click("Hint")
  tab.press("down")
  hint = "Slide layer 1 right. You can win in 3 moves from here."
  expect tab.texts(css("#hint mark")) == [hint] and tab.count(css(".chosen")) == 1
  open_list(tab)
  tab.click("One, 0 stars")
  expect tab.texts(css("#hint mark")) == [hint] and tab.count(css(".chosen")) == 1
  edit_entry(tab, "One")
  tab.click("Play")
  expect tab.texts(css("#hint mark")) == [hint] and tab.count(css(".chosen")) == 1
  tab.visit(link_to("One", par_four))
  expect moves(tab) == "1" and is_hinted(tab) and tab.count(css("#hint mark, .chosen")) == 0
}

test "the maker's Play carries on the tab's own game, which takes the place of the kept one" {
  set_time_limit(2m)
  tab = open_game(address: link_to("One", par_four))
  slide(tab, "1L 1R")
  other = open_game()
  choose(other, "Virga")
  edit_entry(tab, "One")
  tab.click("Play")
  expect game(tab) == ["One", "2"] and game(other) == ["Virga", "0"]
  other.reload()
  expect game(other) == ["One", "2"]
}
