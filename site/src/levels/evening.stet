// The skies with cold air, where new clouds form.
import ../rules/level { Level }

pub const levels: List<Level> = [
  Level {
    title: "A New Cloud",
    note: "Cold air never turns damp. It gathers two drops into a new cloud, which rains from the next move on.",
    hour: :evening,
    par: 3,
    chart: """
      . 2 . . .
      . o . . .
      ~ . . . .
      _ _ 1 _ _
      """,
  },
  Level {
    title: "The Ferry",
    note: "Cold air can catch rain over the hay, and carry it somewhere better.",
    hour: :evening,
    par: 4,
    chart: """
      . . 2 3 .
      . . . . ~
      . o . . .
      1 _ H _ H
      """,
  },
  Level {
    title: "Half Full",
    note: "Some cold air already holds a drop, and needs only one more.",
    hour: :evening,
    par: 5,
    chart: """
      . . 3 . .
      . * . . .
      . ~ . . .
      . . o ~ .
      _ H _ H 1
      """,
  },
  Level {
    title: "Nightfall",
    note: "A new cloud is two drops that start from lower down.",
    hour: :evening,
    par: 5,
    chart: """
      . . 4 4 . .
      o . . . . .
      . . . . . .
      ~ . . ~ . o
      1 H H _ _ 1
      """,
  },
  Level {
    title: "Dew Point",
    note: "The clouds are small, and the gardens are thirsty.",
    hour: :evening,
    par: 6,
    chart: """
      . . 3 . .
      . . 5 . *
      o . . ~ .
      . . . . .
      H 1 H _ 2
      """,
  },
  Level {
    title: "Petrichor",
    note: "The smell of rain on dry earth, if you can get it there.",
    hour: :evening,
    par: 7,
    chart: """
      4 . . . . 5
      * . . . . .
      . . o . . ~
      ~ . o . . .
      H 1 H H 2 _
      """,
  },
]
