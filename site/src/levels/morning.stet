// The first skies, which teach the rules one at a time.
import ../rules/level { Level }

pub const levels: List<Level> = [
  Level {
    title: "First Drop",
    note: "Dry air drinks the rain, but damp air lets it through. Drag the lowest layer right to water the garden.",
    hour: :morning,
    par: 1,
    chart: """
      . . 3 . .
      . . ~ . .
      . ~ . . .
      _ _ 1 _ _
      """,
  },
  Level {
    title: "Virga",
    note: "Each cloud lets a drop fall after every move. One that never lands leaves the air damp for the next.",
    hour: :morning,
    par: 3,
    chart: """
      . 4 . . .
      . . . ~ .
      . . ~ . .
      _ _ _ 1 _
      """,
  },
  Level {
    title: "Round the World",
    note: "What leaves by one edge of the sky comes back in at the other.",
    hour: :morning,
    par: 2,
    chart: """
      . . . . 5
      ~ . . . .
      . ~ . . .
      1 _ _ _ _
      """,
  },
  Level {
    title: "Make Hay",
    note: "One drop spoils the hay. Mind what is over it before you slide.",
    hour: :morning,
    par: 3,
    chart: """
      . 4 . 4 .
      . . . . .
      . ~ . ~ .
      1 H H _ _
      """,
  },
  Level {
    title: "One Above Another",
    note: "The lower drop settles first, so it can dampen the way for the one above.",
    hour: :morning,
    par: 3,
    chart: """
      . . . 4 .
      . . 5 . .
      . . . . .
      H _ _ H 1
      """,
  },
  Level {
    title: "The Staircase",
    note: "The steps are all here. Bring them into line.",
    hour: :morning,
    par: 3,
    chart: """
      6 . . . . .
      . ~ . . . .
      . . ~ . . .
      . . . ~ . .
      _ _ 1 _ _ _
      """,
  },
]
