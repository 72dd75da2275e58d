// Whatever the window's size, nothing on the page lies over anything else or runs off its side.
import test_tabs { BrowserTab, css, open_blank_tab, wait }
import ./helpers { choose, slide }
import ./levels/campaign

with test_tabs

// Phones upright and on their sides, a tablet, and a laptop at 100%, 200% and 400% zoom.
const windows: List<(Int, Int)> = [
  (320, 568), (390, 664), (480, 320), (568, 320), (667, 375), (740, 360), (844, 390), (932, 430),
  (768, 1024), (1280, 800), (640, 400), (320, 256),
]

const lasting_parts = "h1, header button, #air, .arrow, .score, .water, footer button"

// A touch screen makes the buttons larger.
fn open_by_touch() -> BrowserTab {
  tab = open_blank_tab()
  tab.add_touch_screen()
  tab.set_frame_rate(1)
  tab.visit("/")
  tab
}

// The windows in which any of these sets of parts is crowded.
fn crowded_windows(tab: BrowserTab, part_sets: [Str]) -> List<(Int, Int)> {
  var crowded = List<(Int, Int)>()
  for (width, height) in windows {
    tab.resize(width, height)
    if part_sets.any(parts => is_crowded(tab, parts, F64(width))) { crowded.push((width, height)) }
  }

  crowded
}

// Whether one of these parts or the lasting ones is off the side, or overlaps more than itself.
fn is_crowded(tab: BrowserTab, parts: Str, width: F64) -> Bool {
  boxes = tab.bounding_boxes(css("{lasting_parts}, {parts}"))
  boxes.any(box => box.x < 0.0 or box.x + box.width > width + 0.5)
    or boxes.any(box => boxes.count(other => other.overlaps(box)) > 1)
}

test "every level's title, note and hint have room" {
  set_time_limit(3m)
  titles = campaign.levels.map(level => level.title) + ["Sky of 2027-03-01"]
  tab = open_by_touch()
  choose(tab, titles[each(0..titles.size)])
  tab.click("Hint")

  // A hint takes the note's place, so they're measured apart.
  expect crowded_windows(tab, ["h2, .note", "h2, mark"]) == []
}

test "every kind of ending has room" {
  set_time_limit(2m)
  (title, moves) = each(
    ("First Drop", "3R"),
    ("First Drop", "2L 3R"),
    ("First Drop", "1L 1L 1L"),
    ("Make Hay", "3L 3R"),
    ("Petrichor", "1L 3L 3L 1R 1L 4R 3R"),
  )

  tab = open_by_touch()
  choose(tab, title)
  slide(tab, moves)

  // The card slides in from above, so let it come to rest.
  wait(1s)
  expect crowded_windows(tab, [".ending section"]) == []
}
