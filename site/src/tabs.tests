// What two tabs save between them, when storage has been full for a while.
import test_tabs
import ./helpers { choose, earned, link_to, listed, open_game, remove, slide }
import ./made/helpers as made { sky_a, sky_b, sky_c }

with test_tabs

test "a win that couldn't be saved is saved with the next, beside another tab's" {
  tab = open_game()
  tab.set_storage_full(true)
  slide(tab, "3R")
  tab.click("Dismiss")
  tab.set_storage_full(false)
  other = open_game()
  choose(other, "Virga")
  slide(other, "1R 1R 2R")
  other.close()
  choose(tab, "Round the World")
  slide(tab, "1R 3L")
  expect earned(tab) == "You have 9 of 54 stars."
  tab.reload()
  expect earned(tab) == "You have 9 of 54 stars."
}

test "a sky that couldn't be listed is saved with the next, in its place beside another tab's" {
  tab = open_game()
  tab.set_storage_full(true)
  tab.visit(link_to("One", sky_a))
  tab.set_storage_full(false)
  open_game(address: link_to("Two", sky_b)).close()
  tab.visit(link_to("Three", sky_c))
  expect listed(tab) == ["Three, 0 stars", "Two, 0 stars", "One, 0 stars"]
  choose(tab, "Virga")
  tab.reload()
  expect listed(tab) == ["Three, 0 stars", "Two, 0 stars", "One, 0 stars"]
}

test "saving it doesn't bring back a sky that another tab has removed" {
  tab = open_game(address: link_to("One", sky_a))
  tab.set_storage_full(true)
  tab.visit(link_to("Two", sky_b))
  tab.set_storage_full(false)
  remove(open_game(), "One")
  tab.visit(link_to("Three", sky_c))
  tab.reload()
  expect listed(tab) == ["Three, 0 stars", "Two, 0 stars"]
}
