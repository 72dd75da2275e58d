import test_tabs { BrowserTab, becomes_true, css }
import ./helpers { choose, draw, drawn, game, link_to, moves, open_game, open_maker, slide }
import ./made/helpers as made { par_four, too_big, unwinnable, with_cloud_of }

with test_tabs

const refusal = "That link isn't a sky that can be played."

fn all_saved(tab: BrowserTab) -> List<(Text, Text?)> {
  tab.stored_keys(:local).map(key => (key, tab.stored(:local, key)))
}

fn one_move_into_virga() -> BrowserTab {
  tab = open_game(browser: "friend")
  choose(tab, "Virga")
  slide(tab, "1R")
  tab
}

test "a copied link opens its sky and name in another browser, and then the kept game rules" {
  set_time_limit(2m)
  name = "雨 & <b>hay</b> #1? 100%"
  maker = open_game()
  open_maker(maker)
  draw(maker, par_four)
  maker.type("Name", name)
  maker.click("Copy link")
  expect maker.copied() == maker.value("Link") and maker.is_visible("The link is copied.")
  link = "/#{maker.value("Link").cut_text("/#").1 else ""}"

  one_move_into_virga().close()
  tab = open_game(address: link, browser: "friend")
  expect tab.texts(css("h2, #moves, #par")) == [name, "0", "4"] and tab.address() == "/"
  open_maker(tab)
  expect drawn(tab) == ". . . . . / . . . . . / . . . . . / _ _ _ _ _" and tab.value("Name") == ""
  tab.click("Close")
  slide(tab, "1L 1R")
  tab.reload()
  tab.click("Hint")
  expect moves(tab) == "2" and tab.has_text(css("#hint"), "You can win in 2 moves")
  tab.visit(link)
  expect game(tab) == [name, "2"]
  choose(tab, "Virga")
  tab.reload()
  expect game(tab) == ["Virga", "0"]
}

test "the link that's shown is never one for an earlier draft" {
  tab = open_game()
  open_maker(tab)
  draw(tab, par_four)
  tab.click("Copy link")
  expect tab.value("Link").ends_with(link_to("A Nameless Sky", par_four))
  tab.type("Name", "B")
  expect not tab.is_visible("Link")
}

test "a link carries on only an unfinished game in its own sky, and under its own name" {
  (played, rows, expected) = each(
    ("1L", par_four, "1"),
    ("1L", with_cloud_of(6), "0"),
    ("1L 1R 2R 2L", par_four, "0"),
    ("1L 1L 1L 1L 1L", par_four, "0"),
  )

  slide(open_game(address: link_to("One", par_four)), played)
  tab = open_game(address: link_to("Two", rows))
  expect game(tab) == ["Two", expected]
  tab.reload()
  expect game(tab) == ["Two", expected]
}

test "a link that's pasted into an open page closes its dialog, and plays" {
  tab = open_game()
  open_maker(tab)
  tab.visit(link_to("One", par_four))
  expect game(tab) == ["One", "0"] and tab.address() == "/"
}

test "a link is refused wherever it's cut short" {
  set_time_limit(3m)
  tab = one_move_into_virga()
  before = all_saved(tab)
  whole = link_to("A", par_four)
  for size in reverse "/#".size + 1..whole.size {
    tab.visit(whole[..size])
    expect tab.is_visible(refusal) and game(tab) == ["Virga", "1"] and all_saved(tab) == before
    tab.press_in("Dismiss", "enter")
    expect becomes_true(1s, () => not tab.is_visible(refusal))
  }
}

test "a visit by a link that can't be played opens as usual, and saves nothing" {
  set_time_limit(2m)
  tab = one_move_into_virga()
  before = all_saved(tab)
  tab.close()
  whole = link_to("A", par_four)
  links: List<Text> = [
    whole[..whole.size - 1],
    whole[..3],
    "/#%",
    "/#雨",
    link_to("A", unwinnable),
    link_to("A", ". . 5 . . . . / . . . . . . . / . . . . . . . / _ H 1 H _ _ _"),
    link_to("A", too_big),
    link_to("W".repeat(31), par_four),
  ]

  for link in links {
    visit = open_game(address: link, browser: "friend")
    expect visit.is_visible(refusal) and game(visit) == ["Virga", "1"]
    expect all_saved(visit) == before
    visit.close()
  }

  expect not open_game(browser: "friend").is_visible(refusal)
}
