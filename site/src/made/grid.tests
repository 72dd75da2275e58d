import ./helpers { grid_of, par_four }

test "a draft begins as five columns and three layers of dry air over sand" {
  expect Grid.blank().chart() == ".....\n.....\n.....\n_____"
}

test "a piece takes the place of what was there" {
  grid = grid_of(par_four).with_piece(2, 0, :air(:cold(1))).with_piece(4, 3, :ground(:garden(3)))
  expect grid == grid_of(". . * . . / . . . . . / . . . . . / _ H 1 H 3")
}

test "what's cut off at the right and the bottom comes back as dry air and sand" {
  small = grid_of("4 . ~ 5 / * . . o / . 2 o ~ / H 1 H 2").resized(3, 2)
  expect small == grid_of("4 . ~ / * . . / H 1 H")
  expect small.resized(4, 3) == grid_of("4 . ~ . / * . . . / . . . . / H 1 H _")
}

test "a chart is read only if it has 3 to 6 columns and 2 to 5 layers" {
  (width, height) = (each(0..9), each(0..8))
  chart = "{".".repeat(width)}\n".repeat(height) + "_".repeat(width)
  expect (Grid.read(chart) is not none) == (width is 3..=6 and height is 2..=5)
}
