// What the browser keeps of "Your skies".
import test_tabs { css, role }
import ../helpers { earned, game, link_to, listed, open_game, open_list, slide, water }
import ../made/helpers as made { par_four, par_three, with_cloud_of }

with test_tabs

test "two tabs add to the same list, even if one never heard of the other's entry" {
  first = open_game(address: link_to("One", par_four))
  saved = first.stored(:local, "skies") else ""
  second = open_game(address: link_to("Two", with_cloud_of(6)))
  expect listed(first) == ["Two, 0 stars", "One, 0 stars"] and game(first) == ["One", "0"]
  second.store(:local, "skies", saved.replace("One", "Unheard"), is_heard: false)
  second.visit(link_to("Three", with_cloud_of(7)))
  expect listed(second) == ["Three, 0 stars", "Unheard, 0 stars"]
}

test "an entry that's been tampered with is played by its true par, or not at all" {
  tab = open_game(address: link_to("One", par_four))
  saved = tab.stored(:local, "skies") else ""
  expect saved == `[{"design":{"name":"One","chart":"..5..\n.....\n.....\n_H1H_"},"par":4}]`
  tab.store(:local, "skies", saved.replace("..5", "..3").replace("[", "[null,"))
  open_list(tab)
  tab.click("One, 0 stars")
  tab.click("Copy link")
  expect tab.count(css("p", text: "That isn't a sky that can be played.")) == 2
  expect tab.is_visible(role(:dialog)) and tab.copied() is none
  tab.store(:local, "skies", saved.replace("..5", "..6").replace(":4", ":9"))
  tab.click("One, 0 stars")
  expect tab.texts(css("#par")) == ["4"] and water(tab).starts_with("6 in clouds")
}

test "a saved list that can't be read costs no stars, and is set aside when a sky is next opened" {
  set_time_limit(2m)
  tab = open_game()
  slide(tab, "3R")
  tab.store(:local, "skies", "[")
  tab.reload()
  expect listed(tab) == [] and earned(tab) == "You have 3 of 54 stars."
  tab.visit(link_to("Two", par_three))
  tab.reload()
  expect listed(tab) == ["Two, 0 stars"] and earned(tab) == "You have 3 of 54 stars."
  expect tab.stored(:local, "skies.unread") == "["
}
