import ./helpers { left, sky_of }

test "what cold air has gathered counts as water in the air" {
  expect ledger_of(sky_of("4 ~ o / ~ * 1 / _ _ _")) == Ledger { in_clouds: 5, in_air: 3 }
}

test "a drop counts as on the ground wherever it lands" {
  var sky = sky_of("2 2 2 / H _ 1")
  _ = sky.play(left(0))
  expect ledger_of(sky) == Ledger { in_clouds: 3, on_ground: 3 }
}
