import ./helpers { left, level_of, right }
import ./sky { Direction }

// The first has hay and cold air, and the second has one layer fewer.
const levels: List<Level> = [
  level_of("First", ". 4 . / o . ~ / . ~ . / 1 H _"),
  level_of("Second", "3 . / . ~ / _ 2"),
]

type Layer = Size where it <= 3
type Step = slide(Layer, Direction) | undo | restart | hint | open(is_second: Bool)

// The model keeps a copy of each earlier game, where a session plays its moves again.
test "a session agrees with a plain stack of games" (steps: List<Step>) {
  var session = Session(levels[0])
  var games: List<Game> = [session.level.start()], has_asked = false, was_helped = false
  for step in steps {
    var game = copy games[games.size - 1]
    before = copy games
    match step {
      :slide(layer, direction) => {
        showers = game.play(Move { layer, direction })
        expect session.play(Move { layer, direction }) == showers
        if showers is not none { games.push(game) }
      }
      :undo => {
        expect session.undo() == game.moves.last()
        if games.size > 1 { _ = games.pop() }
      }
      :restart => {
        session.restart()
        games.truncate(1)
      }
      :hint => {
        session.ask_for_hint()
        has_asked = game.outcome() == :playing
      }
      :open(is_second) => {
        level = levels[if is_second { 1 } else { 0 }]
        session = Session(level)
        games = [level.start()]
      }
    }

    if games != before or step is :restart | :open(_) { has_asked = false }
    was_helped = has_asked or (was_helped and step is not :restart | :open(_))
    expect session.game == games[games.size - 1]
    expect (session.hint is not none) == has_asked
    expect session.is_hinted == was_helped
  }
}

test "a hint outlasts a refused move, and goes with a real one" {
  var session = Session(levels[1])
  session.ask_for_hint()
  expect session.play(left(2)) is none and session.undo() is none and session.hint is not none
  expect session.play(right(0)) is not none and session.hint is none
}
