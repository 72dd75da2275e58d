// Steps that the page tests share.
import codec
import json
import test_tabs { BrowserTab, css, in_row, open_blank_tab, role, wait }
import ./rules/helpers as rules { chart_of }

// Few frames make a wait quick.
pub fn open_game(address: Str = "/", browser: Str = "tab") -> BrowserTab {
  tab = open_blank_tab(browser: browser)
  tab.set_frame_rate(5)
  tab.visit(address)
  tab
}

// Clicks the arrows for moves such as "3R 1L", and waits for the last one's rain to fall.
pub fn slide(tab: BrowserTab, moves: Str) {
  for move in moves.words() {
    tab.click("Slide layer {Char(move[0])} {if move[1] == 'L' { "left" } else { "right" }}")
  }

  wait(1600ms)
}

// What the page tells a screen reader is in a layer.
pub fn layer(tab: BrowserTab, number: Int) -> Text {
  label = tab.name_of(css(".layer:nth-child({number})"))
  label.strip_prefix("Layer {number}: ") else panic("the layer has the wrong number")
}

pub fn ground(tab: BrowserTab) -> Text { tab.texts(css("#ground")).join("") }

// The button that opens the list of skies, for a test that taps it or reaches it by keys.
pub fn list_button() -> Text { css("#skies") }

pub fn open_list(tab: BrowserTab) { tab.click(list_button()) }

// One of the eighteen or the daily sky, in the list.
fn tile(title: Str) -> Text { css(".tile[aria-label^='{title}, ']") }

pub fn choose(tab: BrowserTab, title: Str) {
  open_list(tab)
  tab.click(tile(title))
}

// The stars that the list gives one of the eighteen or the daily sky.
pub fn stars_of(tab: BrowserTab, title: Str) -> Int {
  open_list(tab)
  stars = tab.name_of(tile(title)).strip_prefix("{title}, ")?.cut(' ').0.to_int()
  tab.click("Close")
  stars else panic("the tile gives no stars")
}

pub fn track(number: Int) -> Text { css(".layer:nth-child({number}) .track") }

// Presses on a layer and pulls it to the right by a number of cells, without letting go.
pub fn hold(tab: BrowserTab, number: Int, cells: F64) {
  box = tab.bounding_box(track(number))
  cell_width = box.width / F64(layer(tab, number).split(',').list().size)
  tab.point_at(track(number), box.width / 2.0, 20.0)
  tab.pointer_down()
  tab.point_at(track(number), box.width / 2.0 + cells * cell_width, 20.0)
}

pub fn press_all(tab: BrowserTab, keys: Str) {
  for key in keys.words() { tab.press(key) }
}

// Holds Shift and an arrow key, without letting go.
pub fn peek(tab: BrowserTab, arrow: Str) {
  tab.key_down("shift")
  tab.key_down(arrow)
}

pub fn moves(tab: BrowserTab) -> Text { tab.texts(css("#moves")).join("") }

pub fn is_hinted(tab: BrowserTab) -> Bool { tab.is_visible(css("footer dd", text: "Hinted")) }

pub fn card_stars(tab: BrowserTab) -> Int { tab.count(css(".ending .earned")) }

// What the list of skies says of the stars.
pub fn earned(tab: BrowserTab) -> Text {
  open_list(tab)
  text = tab.texts(css("#earned")).join("")
  tab.click("Close")
  text
}

// The name and stars of each of "Your skies".
pub fn listed(tab: BrowserTab) -> List<Text> {
  open_list(tab)
  names = List.filled_by(tab.count(css("#yours li")), i => {
    tab.name_of(css("#yours li:nth-child({i + 1}) .sky"))
  })

  tab.click("Close")
  names
}

// Copies one of "Your skies" into the maker.
pub fn edit_entry(tab: BrowserTab, name: Str) {
  open_list(tab)
  tab.click(in_row(name, "Edit"))
}

// The question's own button.
pub fn confirm_removal() -> Text { css(".confirm button", text: "Remove") }

// In the open list, presses an entry's "Remove" and then the question's.
pub fn remove_by(tab: BrowserTab, button: Str) {
  tab.click(button)
  tab.click(confirm_removal())
}

// Removes a sky from "Your skies", and closes the list again.
pub fn remove(tab: BrowserTab, name: Str) {
  open_list(tab)
  remove_by(tab, in_row(name, "Remove"))
  tab.click("Close")
}

// The open sky's title, and the count of moves.
pub fn game(tab: BrowserTab) -> List<Text> { tab.texts(css("h2, #moves")) }

pub fn water(tab: BrowserTab) -> Text { tab.texts(css("#water")).join("") }

pub fn open_maker(tab: BrowserTab) {
  open_list(tab)
  tab.click("Make a sky")
}

// Names the draft, and plays it.
pub fn play_as(tab: BrowserTab, name: Str) {
  tab.type("Name", name)
  tab.click("Play")
}

pub fn verdict(tab: BrowserTab) -> Text { tab.texts(css("#verdict")).join("") }

const air_pieces: List<(Text, Text)> = [
  (".", "dry"), ("~", "damp"), ("o", "cold"), ("*", "cold with 1 drop"),
]

const ground_pieces: List<(Text, Text)> = [("_", "sand"), ("H", "hay")]

// What the maker calls the piece that has this mark.
pub fn piece_name(mark: Str, is_ground: Bool) -> Text {
  if (air_pieces + ground_pieces).first_where(it => it.0 == mark) is some(piece) { return piece.1 }
  if is_ground { "garden that needs {mark}" } else { "cloud of {mark}" }
}

// Clicks a piece and then a cell for each mark that isn't dry air or sand.
pub fn draw(tab: BrowserTab, rows: Str) {
  lines = rows.split_text(" / ")
  for row, line in lines {
    for x, mark in line.words().list() {
      if mark is "." | "_" { continue }
      tab.click(role(:radio, piece_name(mark, row == lines.size - 1)))
      tab.click(css("#cell-{x}-{row}"))
    }
  }
}

// The draft as the maker describes it to a screen reader, in the form that `draw` takes.
pub fn drawn(tab: BrowserTab) -> Text {
  (width, height) = (tab.count(css("#draft .ground button")), tab.count(css("#draft .cells")))
  rows = List.filled_by(
    height,
    row => List
      .filled_by(width, x => {
        name = tab.name_of(css("#cell-{x}-{row}")).cut_text(": ").1 else ""
        (air_pieces + ground_pieces).first_where(it => it.1 == name)?.0 else name.last_bytes(1)
      })
      .join(" "),
  )

  rows.join(" / ")
}

// A link as README.md describes it, whether or not its sky can be played.
pub fn link_to(name: Str, rows: Str) -> Text {
  "/#{codec.base64_url(json.fill(`{"name":?,"chart":?}`, name, chart_of(rows)))}"
}
