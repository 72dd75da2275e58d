// Whatever the window's size, nothing on the page lies over anything else or runs off its side.
import test_tabs { BrowserTab, css, open_blank_tab, role, wait }
import ./helpers {
  choose, confirm_removal, drawn, is_hinted, link_to, list_button, listed, open_game, piece_name,
  slide, verdict,
}
import ./levels/campaign
import ./made/helpers as made { par_three }

with test_tabs

// Phones upright and on their sides, a tablet, and a laptop at 100%, 200% and 400% zoom.
const windows: List<(Int, Int)> = [
  (320, 568), (390, 664), (480, 320), (568, 320), (667, 375), (740, 360), (844, 390), (932, 430),
  (768, 1024), (1280, 800), (640, 400), (320, 256),
]

const lasting_parts = "h1, header button, #air, .arrow, .score :is(dt, dd), .water, footer button"

// A touch screen makes the buttons larger.
fn open_by_touch() -> BrowserTab {
  tab = open_blank_tab()
  tab.add_touch_screen()
  tab.set_frame_rate(1)
  tab.visit("/")
  tab
}

// The windows in which any of these sets of parts is crowded.
fn crowded_windows(tab: BrowserTab, part_sets: [Str]) -> List<(Int, Int)> {
  var crowded = List<(Int, Int)>()
  for (width, height) in windows {
    tab.resize(width, height)
    if part_sets.any(parts => is_crowded(tab, parts, F64(width))) { crowded.push((width, height)) }
  }

  crowded
}

// Whether one of these parts or the lasting ones is off the side, or overlaps more than itself.
fn is_crowded(tab: BrowserTab, parts: Str, width: F64) -> Bool {
  boxes = tab.bounding_boxes(css("{lasting_parts}, {parts}"))
  boxes.any(box => box.x < 0.0 or box.x + box.width > width + 0.5)
    or boxes.any(box => boxes.count(other => other.overlaps(box)) > 1)
}

test "every level's title, note and hint have room" {
  set_time_limit(3m)
  titles = campaign.levels.map(level => level.title) + ["Sky of 2027-03-01"]
  tab = open_by_touch()
  choose(tab, titles[each(0..titles.size)])
  tab.click("Hint")

  // A hint takes the note's place, so they're measured apart.
  expect crowded_windows(tab, ["h2, .note", "h2, mark"]) == []
}

test "the largest level fits a small phone, either way up" {
  (width, height) = each((320, 568), (390, 800), (667, 375))
  tab = open_game()
  tab.resize(width, height)
  choose(tab, "Market Gardens")
  wait(200ms)
  expect not tab.overflows_horizontally(css("html"))
  for box in tab.bounding_boxes(css("button")) {
    expect box.x >= 0.0 and box.x + box.width <= F64(width) + 0.5
    expect box.y >= 0.0 and box.y + box.height <= F64(height) + 0.5
  }
}

test "every kind of ending has room" {
  set_time_limit(2m)
  (title, moves, has_hint) = each(
    ("First Drop", "3R", false),
    ("First Drop", "3R", true),
    ("First Drop", "2L 3R", false),
    ("First Drop", "1L 1L 1L", false),
    ("Make Hay", "3L 3R", false),
    ("Petrichor", "1L 3L 3L 1R 1L 4R 3R", false),
    ("Petrichor", "1L 3L 3L 1R 1L 4R 3R", true),
  )

  tab = open_by_touch()
  choose(tab, title)
  if has_hint { tab.click("Hint") }
  slide(tab, moves)

  // The card slides in from above, so let it come to rest.
  wait(1s)
  expect crowded_windows(tab, [".ending section"]) == []
  for (width, height) in [(320, 568), (568, 320)] {
    tab.resize(width, height)
    boxes = tab.bounding_boxes(css(".ending section, footer dd, footer button"))
    expect boxes.all(box => box.y >= 0.0 and box.y + box.height <= F64(height) + 0.5)
  }
}

test "a hint moves neither the board nor the buttons" {
  set_time_limit(2m)
  tab = open_by_touch()
  parts = css("#air, footer button")
  for (width, height) in windows {
    tab.resize(width, height)
    before = tab.bounding_boxes(parts)
    tab.press("h")
    expect is_hinted(tab) and tab.bounding_boxes(parts) == before
    tab.press("r")
  }
}

const full_size =
  "8 9 . . . . / ~ ~ ~ ~ ~ ~ / * o . . . . / ~ ~ ~ ~ ~ ~ / . . . . . 7 / 1 H 2 _ H 3"

test "a made sky has room, with the widest name and the most water" {
  set_time_limit(2m)
  tab = open_by_touch()
  rows = each(full_size, "9 9 9 9 9 9 / ".repeat(5) + "1 _ _ _ _ _")
  tab.visit(link_to("W".repeat(30), rows))
  tab.click("Hint")
  expect tab.texts(css("h2")) == ["W".repeat(30)]
  expect crowded_windows(tab, ["h2, .note", "h2, mark"]) == []
  tab.resize(320, 568)
  expect not tab.overflows_horizontally(css("html, h2, .water"))
  expect tab.bounding_boxes(css("footer button")).all(box => box.y + box.height <= 568.0)
}

// Whether the dialog has to be scrolled sideways, or any of these parts overlaps another.
fn is_dialog_crowded(tab: BrowserTab, parts: Str) -> Bool {
  boxes = tab.bounding_boxes(css("dialog :is({parts})"))
  tab.overflows_horizontally(css("dialog"))
    or boxes.any(box => boxes.count(other => other.overlaps(box)) > 1)
}

test "the largest sky can be made by touch on a small phone, and nothing is crowded" {
  set_time_limit(3m)
  tab = open_by_touch()
  tab.resize(320, 568)
  for target in [list_button(), "Make a sky", "Add a column", "Add a layer", "Add a layer"] {
    tab.tap(target)
  }

  for mark in ". ~ o * 1 2 3 4 5 6 7 8 9".words() {
    tab.tap(role(:radio, piece_name(mark, false)))
    expect tab.is_checked(role(:radio, piece_name(mark, false)))
  }

  for row, line in full_size.split_text(" / ") {
    for x, mark in line.words().list() {
      piece = role(:radio, piece_name(mark, row == 5))
      if not tab.is_checked(piece) { tab.tap(piece) }
      tab.tap(css("#cell-{x}-{row}"))
    }
  }

  expect drawn(tab) == full_size and verdict(tab).starts_with("Par ")
  tab.type("Name", "W".repeat(30))
  tab.tap("Copy link")
  for (width, height) in windows {
    tab.resize(width, height)
    expect not is_dialog_crowded(tab, "h2, p, button, input, textarea, .stepper > span")
  }

  tab.resize(320, 568)
  for target in ["Play", list_button(), "Copy link"] { tab.tap(target) }

  for (width, height) in windows {
    tab.resize(width, height)
    expect not is_dialog_crowded(tab, "h2, h3, #earned, button, textarea")
  }
}

test "the question before a removal has room, with the widest name" {
  set_time_limit(2m)
  tab = open_by_touch()
  tab.visit(link_to("W".repeat(30), par_three))
  for target in [list_button(), "Remove"] { tab.tap(target) }

  wait(1s)
  for (width, height) in windows {
    tab.resize(width, height)
    expect not tab.overflows_horizontally(css(".confirm, .confirm h2"))
    for box in tab.bounding_boxes(css(".confirm, .confirm :is(h2, button)")) {
      expect box.x >= 0.0 and box.x + box.width <= F64(width) + 0.5
      expect box.y >= 0.0 and box.y + box.height <= F64(height) + 0.5
    }
  }

  (width, height) = each((320, 568), (568, 320))
  tab.resize(width, height)
  for target in ["Keep", "Remove", confirm_removal(), "Close"] {
    tab.tap(target)
    wait(1s)
  }

  expect listed(tab) == []
}
