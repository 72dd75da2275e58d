import ../levels/campaign
import ../rules/solver { count_positions }
import ./helpers { grid_of, sky_a }

test "the verdict is the first that applies" {
  (rows, verdict) = each(
    (". . . / . . . / _ H _", Verdict.needs_garden),
    (". 9 . / . . . / _ H _", Verdict.needs_garden),
    ("* * * / ~ o ~ / _ 1 _", Verdict.needs_cloud),
    (". . 3 . . / . . . . . / . . . . . / _ H 1 H _", Verdict.hopeless),
    (sky_a, Verdict.par(4)),
    (". . 5 . . / . . . . . / _ H 1 H _", Verdict.par(3)),
    (
      "4 . . . . 5 / * . . . . . / . . o . . ~ / ~ . o . . . / . . . . . . / H 1 H H 2 _",
      Verdict.par(8),
    ),
    ("4 . . . . / * . . . . / . . o . . / ~ . o . . / H 1 H H 2", Verdict.par(8)),
    (
      "9 9 9 . . . / . . o . . . / . o . . ~ . / . . . o . . / ~ . . . . . / 3 _ 3 _ 3 3",
      Verdict.too_big,
    ),
  )

  expect verdict_on(grid_of(rows)) == verdict
}

test "a sky that's won in one move is too big if its hints could be slow" {
  rows = "9 9 9 . . . / ~ . o . . . / ~ o . . ~ . / ~ . . o . . / . ~ . . . . / 1 _ _ _ _ _"
  expect verdict_on(grid_of(rows)) == :too_big
}

test "a copy of each of the eighteen has its par" {
  level = campaign.levels[each(0..18)]
  expect Grid.read(level.chart).map(grid => verdict_on(grid)) == :par(level.par)
}

// A separate program, with rules of its own, counted the same.
test "the largest of the eighteen has 6,448 positions" {
  counts = campaign.levels.filter_map(level => count_positions(level.start(), most_positions))
  expect counts.size == 18 and counts.max() == 6448
}
