import ../levels/campaign
import ../rules/solver { count_positions }
import ./helpers {
  first_drop, grid_of, hayless, par_four, par_three, too_big, unwinnable, with_cloud_of,
}

test "a sky's verdict is the first that applies" {
  (rows, verdict) = each(
    (". . . / . . . / _ H _", Verdict.needs_garden),
    (". 9 . / . . . / _ H _", Verdict.needs_garden),
    ("* * * / ~ o ~ / _ 1 _", Verdict.needs_cloud),
    (unwinnable, Verdict.hopeless),
    (par_four, Verdict.par(4)),
    (par_three, Verdict.par(3)),
    (hayless, Verdict.par(3)),
    (first_drop, Verdict.par(1)),
    (
      "4 . . . . 5 / * . . . . . / . . o . . ~ / ~ . o . . . / . . . . . . / H 1 H H 2 _",
      Verdict.par(8),
    ),
    ("4 . . . . / * . . . . / . . o . . / ~ . o . . / H 1 H H 2", Verdict.par(8)),
    (too_big, Verdict.too_big),
  )

  expect verdict_on(grid_of(rows)) == verdict
}

test "spare drops in a cloud leave its sky's par as it was" {
  expect verdict_on(grid_of(with_cloud_of(each(4..10)))) == :par(4)
}

test "a sky that's won in one move is too big if its hints could be slow" {
  rows = "9 9 9 . . . / ~ . o . . . / ~ o . . ~ . / ~ . . o . . / . ~ . . . . / 1 _ _ _ _ _"
  expect verdict_on(grid_of(rows)) == :too_big
}

test "a copy of each of the eighteen has its par" {
  level = campaign.levels[each(0..18)]
  expect Grid.read(level.chart).map(grid => verdict_on(grid)) == :par(level.par)
}

// A separate program, with rules of its own, counted the same.
test "the largest of the eighteen has 6,448 positions" {
  counts = campaign.levels.filter_map(level => count_positions(level.start(), most_positions))
  expect counts.size == 18 and counts.max() == 6448
}
