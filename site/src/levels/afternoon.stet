// Taller skies, with more gardens and more hay.
import ../rules/level { Level }

pub const levels: List<Level> = [
  Level {
    title: "Neighbors",
    note: "Two gardens can share one staircase, if you can move it.",
    hour: :afternoon,
    par: 4,
    chart: """
      . . 6 . .
      . . . . .
      . ~ . . .
      H 1 1 _ _
      """,
  },
  Level {
    title: "A Deep Drink",
    note: "This garden needs two drops, one for each bud.",
    hour: :afternoon,
    par: 4,
    chart: """
      . 5 . . 6
      . . ~ . .
      . . . . .
      H _ H 2 _
      """,
  },
  Level {
    title: "Either Side",
    note: "A garden stands on each side of the haystack.",
    hour: :afternoon,
    par: 4,
    chart: """
      . . . 5 .
      . . . 6 .
      . . . . .
      . . . ~ .
      _ H 1 H 1
      """,
  },
  Level {
    title: "Cloudburst",
    note: "Two clouds in one column can land two drops in one move.",
    hour: :afternoon,
    par: 5,
    chart: """
      . . . 6 .
      . . 4 . .
      . . . . .
      . . . ~ .
      _ H _ H 3
      """,
  },
  Level {
    title: "High Summer",
    note: "It's a long way down, and there are few drops to spare.",
    hour: :afternoon,
    par: 5,
    chart: """
      . . 6 . .
      . . 4 . .
      . . . ~ .
      . . . . .
      ~ . . . .
      H _ _ H 2
      """,
  },
  Level {
    title: "Market Gardens",
    note: "Three gardens, three clouds, and hay in between.",
    hour: :afternoon,
    par: 5,
    chart: """
      . 6 . 3 . .
      . 4 . . . ~
      . . . . . .
      . . ~ . . .
      1 H 1 H _ 1
      """,
  },
]
