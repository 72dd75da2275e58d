// What the browser keeps of "Your skies".
import test_tabs { css, role }
import ../helpers { game, link_to, listed, open_game, open_list, water }
import ../made/helpers as made { par_four, with_cloud_of }

with test_tabs

test "two tabs add to the same list, even if one never heard of the other's entry" {
  first = open_game(address: link_to("One", par_four))
  saved = first.stored(:local, "skies") else ""
  second = open_game(address: link_to("Two", with_cloud_of(6)))
  expect listed(first) == ["Two, 0 stars", "One, 0 stars"] and game(first) == ["One", "0"]
  second.store(:local, "skies", saved.replace("One", "Unheard"), is_heard: false)
  second.visit(link_to("Three", with_cloud_of(7)))
  expect listed(second) == ["Three, 0 stars", "Unheard, 0 stars"]
}

test "an entry that's been tampered with is played by its true par, or not at all" {
  tab = open_game(address: link_to("One", par_four))
  saved = tab.stored(:local, "skies") else ""
  expect saved == `[{"design":{"name":"One","chart":"..5..\n.....\n.....\n_H1H_"},"par":4}]`
  tab.store(:local, "skies", saved.replace("..5", "..3").replace("[", "[null,"))
  open_list(tab)
  tab.click("One, 0 stars")
  tab.click("Copy link")
  expect tab.count(css("p", text: "That isn't a sky that can be played.")) == 2
  expect tab.is_visible(role(:dialog)) and tab.copied() is none
  tab.store(:local, "skies", saved.replace("..5", "..6").replace(":4", ":9"))
  tab.click("One, 0 stars")
  expect tab.texts(css("#par")) == ["4"] and water(tab).starts_with("6 in clouds")
}
