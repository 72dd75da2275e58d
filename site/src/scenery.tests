// These tests read the picture back from the canvas's pixels.
import test_tabs { BoundingBox, BrowserTab, TestColor, css, wait }
import ./helpers {
  choose, hold, layer, link_to, moves, open_game, open_maker, peek, press_all, slide,
}

with test_tabs

data Picture { tab: BrowserTab, air: BoundingBox, columns: Int, layers: Int }

// Reduced motion stops the clouds from bobbing, so that their pixels stay put.
fn open_picture(title: Str, columns: Int, layers: Int) -> Picture {
  tab = open_game()
  tab.set_reduced_motion(true)
  choose(tab, title)
  wait(400ms)
  Picture { tab, air: tab.bounding_box(css("#air")), columns, layers }
}

// The color at an offset from the middle of a cell, in the units that the drawings use.
fn Picture.color(self, column: F64, layer: F64, across: F64, down: F64) -> TestColor {
  (width, height) = (@air.width / F64(@columns), @air.height / F64(@layers))
  scale = min(width / 114.0, height / 100.0)
  x = @air.x + (column + 0.5) * width + across * scale
  @tab.color_at(css("#scenery"), x, @air.y + (layer + 0.5) * height + down * scale)
}

fn Picture.ground_color(self, column: F64, across: F64, down: F64) -> TestColor {
  @color(column, F64(@layers) + 0.42, across, down)
}

fn is_white(color: TestColor) -> Bool { min(color.r, color.g) > 220 and color.b > 235 }
fn is_pale_blue(color: TestColor) -> Bool { color.b > 200 and color.g > 150 and color.r < 170 }
fn is_drop(color: TestColor) -> Bool { color.b > 180 and color.g < 150 and color.r < 80 }
fn is_red(color: TestColor) -> Bool { color.r > 200 and max(color.g, color.b) < 70 }

// What's drawn in a cell, as a chart's mark. A cloud's number comes from counting its drops.
fn Picture.mark(self, column: F64, layer: F64) -> Text {
  if is_white(@color(column, layer, 0.0, -28.0)) {
    var drops = 0
    for step in -3..=3 {
      drops += [-3.0, 14.0].count(down => is_drop(@color(column, layer, F64(step) * 8.5, down)))
    }

    return "{drops}"
  }

  if is_pale_blue(@color(column, layer, 0.0, -28.0)) { return "~" }
  has_snowflake = @color(column, layer, -2.0, -16.0).b > 235
  if not has_snowflake {
    "."
  } else if is_pale_blue(@color(column, layer, -11.0, 16.0)) {
    "*"
  } else {
    "o"
  }
}

fn Picture.row(self, layer: Int) -> Text {
  List.filled_by(@columns, column => @mark(F64(column), F64(layer))).join(" ")
}

fn Picture.chart(self) -> Text { List.filled_by(@layers, layer => @row(layer)).join(" / ") }

test "the canvas shows each cell, before a move, after it and after Undo" {
  picture = open_picture("Dew Point", 5, 4)
  start = ". . 3 . . / . . 5 . * / o . . ~ . / . . . . ."
  expect picture.chart() == start
  slide(picture.tab, "1R 1R")
  expect picture.chart() == ". . . . 1 / . . 3 ~ 2 / o . ~ ~ . / . . ~ . ."
  picture.tab.click("Undo")
  picture.tab.click("Undo")
  wait(600ms)
  expect picture.chart() == start
}

test "a garden's markers fill one drop at a time" {
  picture = open_picture("A Deep Drink", 5, 3)
  for (moves, filled) in [("1R 1R", [false, false]), ("3R", [true, false]), ("2R", [true, true])] {
    slide(picture.tab, moves)
    expect [-16.0, 16.0].map(across => is_pale_blue(picture.ground_color(3.0, across, 12.0)))
      == filled
  }
}

test "the haystack that's rained on turns dark, and sand gets a puddle" {
  picture = open_picture("Make Hay", 5, 3)
  expect not is_pale_blue(picture.ground_color(3.0, 0.0, 0.0))
  slide(picture.tab, "3L 3R")
  expect picture.ground_color(1.0, 0.0, -20.0).r < 130
    and picture.ground_color(2.0, 0.0, -20.0).r > 180
  expect is_pale_blue(picture.ground_color(3.0, 0.0, 0.0))
}

test "a layer follows the drag, wraps round the edge, and springs back" {
  picture = open_picture("Round the World", 5, 3)
  hold(picture.tab, 1, 0.3)
  wait(400ms)
  expect picture.mark(4.3, 0.0) == "5" and is_white(picture.color(-0.7, 0.0, 32.0, 0.0))
  picture.tab.pointer_up()
  wait(600ms)
  expect picture.row(0) == ". . . . 5"
}

test "the forecast marks where each drop would stop, in red on the hay" {
  picture = open_picture("Make Hay", 5, 3)
  slide(picture.tab, "3L")
  hold(picture.tab, 3, -1.0)
  wait(400ms)
  expect [0.0, 1.0, 2.0, 3.0].map(column => is_drop(picture.color(column, 2.0, 5.0, 2.0)))
    == [false, false, false, true]
  expect is_red(picture.ground_color(1.0, 5.0, -20.0))
  expect not is_drop(picture.ground_color(3.0, 5.0, -20.0))
  picture.tab.press("escape")
  picture.tab.pointer_up()
  hold(picture.tab, 3, 1.0)
  wait(400ms)
  expect is_red(picture.ground_color(1.0, 5.0, -20.0))
    and is_drop(picture.ground_color(3.0, 5.0, -20.0))
}

// Where the forecast's drops are drawn, as a column and a layer from 1. The ground is the last
// layer.
fn Picture.stops(self) -> List<(Int, Int)> {
  var stops = List<(Int, Int)>()
  for x in 0..@columns {
    for y in 1..@layers {
      if is_drop(@color(F64(x), F64(y), 5.0, 2.0)) { stops.push((x + 1, y + 1)) }
    }

    if is_drop(@ground_color(F64(x), 5.0, -20.0)) { stops.push((x + 1, @layers + 1)) }
  }

  stops
}

test "Shift and an arrow show the layer slid and where its rain would stop, and make no move" {
  picture = open_picture("First Drop", 5, 3)
  tab = picture.tab
  press_all(tab, "down down down")
  peek(tab, "right")
  wait(400ms)
  expect picture.row(2) == ". . ~ . ." and picture.stops() == [(3, 4)] and moves(tab) == "0"
  tab.key_up("right")
  tab.key_down("left")
  wait(400ms)

  // The forecast's drop lies over the third cell, so that one can't be read.
  expect picture.row(2).starts_with("~ . ") and picture.row(2).ends_with(" . .")
  expect picture.stops() == [(3, 3)]
  tab.key_up("left")
  tab.key_up("shift")
  wait(600ms)
  expect picture.row(2) == ". ~ . . ." and picture.stops() == [] and moves(tab) == "0"
  expect layer(tab, 3) == "dry, damp, dry, dry, dry"
  tab.press("right")
  wait(2s)
  expect tab.is_visible("1 move, and it can't be done in fewer.")
}

test "a drop is seen to fall down its own column before the garden gets it" {
  picture = open_picture("First Drop", 5, 3)
  picture.tab.set_frame_rate(50)
  picture.tab.click("Slide layer 3 right")
  wait(700ms)
  heights = List.filled_by(30, step => 1.0 + F64(step) * 0.05)
  expect heights.any(layer => is_drop(picture.color(2.0, layer, 0.0, 0.0)))
  expect not is_pale_blue(picture.ground_color(2.0, 0.0, 12.0))
  wait(800ms)
  expect is_pale_blue(picture.ground_color(2.0, 0.0, 12.0))
}

test "a layer glides in from where it was, and back again on Undo" {
  picture = open_picture("Virga", 5, 3)
  picture.tab.set_frame_rate(50)
  wait(400ms)

  // The cloud goes from column 1 to column 2, so on the way it's never beyond either of them.
  for button in ["Slide layer 1 right", "Undo"] {
    picture.tab.click(button)
    wait(40ms)
    expect [0.5, 1.5, 2.5].map(column => is_white(picture.color(column, 0.0, 0.0, -12.0)))
      == [false, true, false]
    wait(2s)
  }
}

test "a rainbow comes out for a win, and not for a loss" {
  (moves, is_won) = each(("3R", true), ("1L 1R 1L", false))
  picture = open_picture("First Drop", 5, 3)
  before = picture.color(0.0, 1.0, 0.0, 30.0)
  slide(picture.tab, moves)
  wait(2s)
  expect (picture.color(0.0, 1.0, 0.0, 30.0) != before) == is_won
}

test "on a small phone, clouds of 8 and 9 show their numbers" {
  set_time_limit(2m)
  rows = "8 9 . . . . / {"~ ~ ~ ~ ~ ~ / ".repeat(4)}1 _ _ _ _ _"
  tab = open_game(address: link_to("W".repeat(30), rows))
  tab.set_reduced_motion(true)
  tab.resize(320, 568, pixel_ratio: 2.0)
  wait(400ms)
  picture = Picture { tab, air: tab.bounding_box(css("#air")), columns: 6, layers: 5 }

  // Both figures have a stroke at the upper left, and only the 8 has one at the lower left.
  for (down, has_stroke) in [(-3.0, [true, true]), (11.0, [true, false])] {
    expect has_stroke == [0.0, 1.0].map(column => {
      [-19.0, -17.0, -15.0].any(across => is_drop(picture.color(column, 0.0, across, down)))
    })
  }
}

test "the maker draws a piece as soon as it's placed or taken back" {
  tab = open_game()
  open_maker(tab)
  cell = css("#cell-0-0 canvas")
  width = tab.bounding_box(cell).width
  tab.click(css("#cell-0-0"))
  expect is_white(tab.color_at(cell, width * 0.5, width * 0.2))
  tab.press("z")
  expect tab.color_at(cell, width * 0.5, width * 0.2).a == 0
}
