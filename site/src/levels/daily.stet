// Makes a new level for each date, which is the same for everyone. Skies are scattered at random
// until the solver finds that one makes a good puzzle.
import random { Rng }
import time { Date }
import ../rules/level { Hour, Level }
import ../rules/solver { shortest_route }

const width = 5
const layers = 4
const fewest_moves = 5
const title_start = "Sky of "

// About one sky in four is good enough, so this doesn't take long.
pub fn daily_level(date: Date) -> Level {
  claim result.has_true_par() and result.par >= 5 and not result.is_made

  var rng = random.new(date.day_number())
  loop {
    level = Level {
      title: "{title_start}{date}",
      note: "Each day has its own sky, and it's the same for everyone.",
      hour: Hour.all[date.day_number().floor_mod(Hour.all.size)],
      par: 0,
      chart: scatter_chart(edit rng),
    }

    route = shortest_route(level.start()) else continue
    if route.size >= fewest_moves { return Level { ..level, par: route.size } }
  }
}

// Returns none unless this is a daily sky's title.
pub fn date_in_title(title: Str) -> Date? { Date.parse(try title.strip_prefix(title_start)) }

fn scatter_chart(edit rng: Rng) -> Text {
  var rows: List<List<Text>> = List.filled(layers, List.filled(width, "."))
  place(edit rows[0], "{rng.between(4, 5)}", edit rng)
  place(edit rows[rng.below(2)], "{rng.between(3, 4)}", edit rng)
  for mark in ["~", "~", if rng.chance(0.5) { "o" } else { "*" }] {
    place(edit rows[1 + rng.below(layers - 1)], mark, edit rng)
  }

  var ground = ["1", if rng.chance(0.3) { "2" } else { "1" }, "H", "H", "_"]
  rng.shuffle(edit ground)
  "{rows.map(row => row.join(" ")).join("\n")}\n{ground.join(" ")}"
}

// Puts a mark in one of a row's dry cells. There are never more marks than a row has cells.
fn place(edit row: List<Text>, mark: Str, edit rng: Rng) {
  var x = rng.below(width)
  while row[x] != "." { x = (x + 1) % width }

  row[x] = mark
}
