import json
import ./helpers { left, right }
import ./sky { Move }

fn after(title: Str, moves: [Move]) -> Session {
  var session =
    Session(Level { title, note: "", hour: :morning, par: 1, chart: ". 3 . .\n1 _ _ H" })
  for move in moves { _ = session.play(move) }

  session
}

test "a game that's open, spoiled or out of rain leaves no score" {
  var scores = Scores()
  scores.record(
    after("A", each([], [right(0)], [right(0), right(0)], [right(0), left(0), right(0)]))
  )
  expect scores.best.is_empty()
}

test "each level keeps its own best win, in the form that browsers already hold" {
  var scores = json.decode<Scores>(`{"best":{"A":2}}`)
  slow = [right(0), left(0), left(0)]
  scores.record(after("A", slow))
  scores.record(after("B", slow))
  expect json.encode(scores) == `{"best":{"A":2,"B":3}}`
  scores.record(after("B", [left(0)]))
  expect json.encode(scores) == `{"best":{"A":2,"B":1}}`
}
