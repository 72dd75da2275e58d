import ../levels/campaign

test "par earns three stars, one more move earns two, and any other win earns one" {
  level = campaign.levels[1]
  expect level.par == 3
  expect [3, 4, 5, 9].map(moves => level.stars_for(moves)) == [3, 2, 1, 1]
}
