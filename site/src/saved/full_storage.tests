// What the page does while storage is full, and what two tabs save between them once it has room.
// test/full-storage.mjs fills a real browser's.
import random { Rng }
import test_tabs { BrowserTab, css, wait }
import ../helpers {
  card_stars, choose, draw, earned, game, is_hinted, link_to, listed, moves, open_game, open_list,
  open_maker, play_as, remove, slide,
}
import ../levels/campaign
import ../made/helpers as made { hayless, par_four, par_three, with_cloud_of }

with test_tabs

const notice = "Your changes couldn't be saved on this device."

test "with storage full, play goes on, and only a win brings a notice" {
  tab = open_game()
  tab.set_storage_full(true)
  slide(tab, "1L 1R")
  tab.click("Undo")
  expect moves(tab) == "1" and not tab.screen().contains("saved")
  slide(tab, "1R 3R")
  expect tab.screen().contains("saved")
  tab.click("Next sky")
  slide(tab, "1R")
  expect game(tab) == ["Virga", "1"] and earned(tab) == "You have 1 of 54 stars."
  tab.set_storage_full(false)
  slide(tab, "1R")
  tab.reload()
  expect game(tab) == ["Virga", "2"] and tab.browser_messages().is_empty()
}

test "with storage full, a hinted game carries on, and never comes back without its hint" {
  tab = open_game(address: link_to("One", par_four))
  slide(tab, "1L")
  tab.set_storage_full(true)
  tab.click("Hint")
  wait(1s)
  tab.visit(link_to("Two", par_four))
  expect game(tab) == ["Two", "1"] and is_hinted(tab) and not tab.screen().contains("saved")
  tab.reload()
  expect game(tab) == ["First Drop", "0"]
}

test "with storage full, making, playing and sharing go on" {
  tab = open_game()
  tab.set_storage_full(true)
  open_maker(tab)
  draw(tab, par_four)
  tab.click("Copy link")
  expect tab.value("Link").ends_with(link_to("A Nameless Sky", par_four))
  play_as(tab, "One")
  tab.visit(link_to("Two", with_cloud_of(6)))
  expect listed(tab) == ["Two, 0 stars", "One, 0 stars"] and not tab.screen().contains("saved")
}

test "with storage full, the sound switch works until a reload, and brings a notice" {
  tab = open_game()
  tab.set_storage_full(true)
  tab.click("Turn sound off")
  expect tab.is_visible(notice) and tab.is_visible("Turn sound on")
  tab.reload()
  expect tab.is_visible("Turn sound off")
}

test "a hint that couldn't be saved is saved with its game's next move, and still costs a star" {
  set_time_limit(2m)
  tab = open_game()
  choose(tab, "Virga")
  slide(tab, "1R")
  tab.set_storage_full(true)
  tab.click("Hint")
  tab.set_storage_full(false)
  slide(tab, "1R")
  tab.reload()
  expect game(tab) == ["Virga", "2"] and is_hinted(tab)
  slide(tab, "2R")
  expect earned(tab) == "You have 2 of 54 stars."
}

test "a win that couldn't be saved outlasts worse ones, which bring no second notice" {
  set_time_limit(2m)
  tab = open_game()
  tab.set_storage_full(true)
  slide(tab, "3R")
  expect tab.is_visible(notice)
  tab.click("Dismiss")
  tab.click("Restart")
  slide(tab, "1L 1R 2R")
  expect not tab.is_visible(notice) and earned(tab) == "You have 3 of 54 stars."
  tab.set_storage_full(false)
  tab.click("Restart")
  slide(tab, "2L 3R")
  expect card_stars(tab) == 2
  tab.reload()
  expect earned(tab) == "You have 3 of 54 stars."
}

test "a win that couldn't be saved is saved with the next, beside another tab's" {
  tab = open_game()
  tab.set_storage_full(true)
  slide(tab, "3R")
  tab.click("Dismiss")
  tab.set_storage_full(false)
  other = open_game()
  choose(other, "Virga")
  slide(other, "1R 1R 2R")
  other.close()
  choose(tab, "Round the World")
  slide(tab, "1R 3L")
  expect earned(tab) == "You have 9 of 54 stars."
  tab.reload()
  expect earned(tab) == "You have 9 of 54 stars."
}

test "a sky that couldn't be listed is saved with the next, in its place beside another tab's" {
  tab = open_game()
  tab.set_storage_full(true)
  tab.visit(link_to("One", par_four))
  tab.set_storage_full(false)
  open_game(address: link_to("Two", par_three)).close()
  tab.visit(link_to("Three", hayless))
  expect listed(tab) == ["Three, 0 stars", "Two, 0 stars", "One, 0 stars"]
  choose(tab, "Virga")
  tab.reload()
  expect listed(tab) == ["Three, 0 stars", "Two, 0 stars", "One, 0 stars"]
}

test "saving a list that had to wait doesn't bring back a sky that another tab has removed" {
  tab = open_game(address: link_to("One", par_four))
  tab.set_storage_full(true)
  tab.visit(link_to("Two", par_three))
  tab.set_storage_full(false)
  remove(open_game(), "One")
  tab.visit(link_to("Three", hayless))
  tab.reload()
  expect listed(tab) == ["Three, 0 stars", "Two, 0 stars"]
}

test "another tab's removal or new name overrules what this tab couldn't save of the same sky" {
  set_time_limit(2m)
  tab = open_game(address: link_to("One", par_four))
  tab.visit(link_to("Three", hayless))
  tab.set_storage_full(true)
  tab.visit(link_to("Uno", par_four))
  tab.visit(link_to("Two", par_three))
  tab.set_storage_full(false)
  other = open_game(address: link_to("One", par_four))
  other.visit(link_to("Two", par_three))
  remove(other, "Two")
  tab.visit(link_to("Three", hayless))
  expect listed(other) == ["Three, 0 stars", "One, 0 stars"]
}

test "a tab that was frozen while storage changed still saves its own work, and only that" {
  set_time_limit(2m)
  tab = open_game(address: link_to("Two", par_three))
  slide(tab, "1L 1R 2R")
  tab.set_storage_full(true)
  tab.visit(link_to("One", par_four))
  slide(tab, "1L 1R 2R 2L")
  tab.click("Dismiss")
  tab.set_storage_full(false)
  tab.store(:local, "scores", `{"best":{"Virga":3}}`, is_heard: false)
  tab.store(:local, "skies", none, is_heard: false)
  tab.visit(link_to("Three", hayless))
  slide(tab, "1L 1R 2R")
  tab.reload()
  expect listed(tab) == ["Three, 3 stars", "One, 3 stars"]
    and earned(tab) == "You have 3 of 54 stars."
  tab.visit(link_to("Two", par_three))
  expect listed(tab)[0] == "Two, 0 stars"
}

const skies: List<Text> = [par_four, par_three, hayless]

// Wins on the first three levels, with their stars.
const wins: List<(Size, Text, Int)> = [
  (0, "3R", 3), (0, "2L 3R", 2), (1, "1R 1R 2R", 3), (2, "1R 3L", 3),
]

type Step = win(Size) | open(Size) | remove(Size) | set_full(Bool) | switch_tab | reload

// The three levels' stars, and the name of each of the three skies, if it's listed.
data Progress { stars: List<Int> = [0, 0, 0], names: List<Text?> = [none, none, none] }

// What a tab has done and couldn't save. A sky that it removed has no name.
data Unsaved { stars: List<Int> = [0, 0, 0], names: Map<Size, Text?> = Map() }

data Model {
  saved: Progress = Progress {},
  front: Unsaved = Unsaved {},
  behind: Unsaved = Unsaved {},
  is_full: Bool = false,
}

fn Model.seen_with(self, unsaved: Unsaved) -> Progress {
  Progress {
    stars: List.filled_by(3, level => max(@saved.stars[level], unsaved.stars[level])),
    names: List.filled_by(3, sky => unsaved.names.get(sky) else @saved.names[sky]),
  }
}

fn Model.win(edit self, level: Size, stars: Int) {
  @front.stars[level] = max(@front.stars[level], stars)
  if not @is_full { @saved.stars = @seen_with(@front).stars }
}

// What's saved about a sky overrules whatever the other tab had yet to save about it.
fn Model.rename(edit self, sky: Size, name: Text?) {
  @front.names[sky] = name
  if @is_full { return }
  names = @seen_with(@front).names
  for each_sky in 0..3 {
    if names[each_sky] != @saved.names[each_sky] { _ = @behind.names.swap_remove(each_sky) }
  }

  @saved.names = names
  @front.names.clear()
}

fn expect_to_see(tab: BrowserTab, progress: Progress) {
  open_list(tab)
  for level, stars in progress.stars {
    expect tab.is_visible("{campaign.levels[level].title}, {stars.with_noun("star", "stars")}")
  }

  expect tab.texts(css("#yours .title")).sorted() == progress.names.filter_map(it => it).sorted()
  tab.click("Close")
}

fn play_through(steps: [Step]) {
  var tabs = [open_game(), open_game()], model = Model {}
  for tab in tabs { tab.set_frame_rate(1) }

  for number, step in steps {
    tab = tabs[0]
    match step {
      :win(index) => {
        (level, moves, stars) = wins[index]
        choose(tab, campaign.levels[level].title)
        slide(tab, moves)
        if tab.is_visible("Dismiss") { tab.click("Dismiss") }
        model.win(level, stars)
      }
      :open(sky) => {
        tab.visit(link_to("Step {number}", skies[sky]))
        model.rename(sky, "Step {number}")
      }
      :remove(sky) => {
        remove(tab, model.seen_with(model.front).names[sky] else continue)
        model.rename(sky, none)
      }
      :set_full(is_full) => {
        for each_tab in tabs { each_tab.set_storage_full(is_full) }

        model.is_full = is_full
        continue
      }
      :switch_tab => {
        tabs.reverse()
        model = Model { ..model, front: model.behind, behind: model.front }
        continue
      }
      :reload => {
        tab.reload()
        model.front = Unsaved {}
      }
    }

    expect_to_see(tab, model.seen_with(model.front))
  }

  expect_to_see(tabs[1], model.seen_with(model.behind))
  expect_to_see(open_game(), model.saved)
}

// A few steps in one tab, with storage full or not.
fn any_spell(edit rng: Rng, is_full: Bool) -> List<Step> {
  var steps: List<Step> = [:set_full(is_full)]
  if rng.below(3) > 0 { steps.push(:switch_tab) }
  for _ in 0..3 {
    steps.push(match rng.below(12) {
      0..=3 => :win(rng.below(wins.size))
      4..=7 => :open(rng.below(3))
      8..=10 => :remove(rng.below(3))
      else => :reload
    })
  }

  steps
}

test "however storage fills and empties, each tab saves all it can and undoes nothing of the other's" {
  set_time_limit(4m)
  var rng = random.new(each(0..3))
  play_through(
    [false, true, false, false, true, true, false, false].flat_map(
      is_full => any_spell(edit rng, is_full)
    )
  )
}
