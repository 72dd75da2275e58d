import time { Date }
import ../made/helpers as made { made_level, par_four, unwinnable }
import ../rules/helpers { chart_of, left, right }
import ../rules/sky { Direction }

fn reopened(session: Session) -> Session {
  opening(json.try_decode<KeptGame>(json.encode(KeptGame.of(session))), Scores())
}

type Choice = Size where it < 18
type Layer = Size where it < 5

test "any game comes back as it was, unless it was won" (
  choice: Choice,
  moves: List<(Layer, Direction)>,
  is_hinted: Bool,
) {
  var session = Session.resumed(campaign.levels[choice], [], is_hinted) else panic("it's won")
  for (layer, direction) in moves { _ = session.play(Move { layer, direction }) }

  is_won = session.game.outcome() == :watered
  expect reopened(session) == if is_won { Session(campaign.levels[0]) } else { session }
}

test "every level comes back, and so does the sky of any day" {
  dates = ["0000-01-01", "1969-12-31", "2028-02-29", "9999-12-31"].filter_map(it => Date.parse(it))
  levels = campaign.levels + dates.map(date => daily_level(date))
  session = Session(levels[each(0..22)])
  expect reopened(session) == session
}

test "a title that no sky has, a win and a refused move each open the first unwon sky" {
  kept = each(
    KeptGame { title: "", moves: [] },
    KeptGame { title: "petrichor", moves: [] },
    KeptGame { title: "2027-03-01", moves: [] },
    KeptGame { title: "Sky of 2027-02-29", moves: [] },
    KeptGame { title: "First Drop", moves: [right(2)] },
    KeptGame { title: "First Drop", moves: [left(3), left(0)] },
    KeptGame { title: "First Drop", moves: [right(2), left(0)] },
    KeptGame { title: "First Drop", moves: [left(0), left(0), left(0), left(0)] },
  )

  scores = json.decode<Scores>(`{"best":{"First Drop":1}}`)
  expect opening(kept, scores) == Session(campaign.levels[1])
}

test "a game in a made sky comes back, even under the name of another" {
  var session = Session(made_level(each("First Drop", "Sky of 2027-03-01", "雨"), par_four))
  _ = session.play(left(0))
  expect reopened(session) == session
}

test "a kept sky that has no par opens the first unwon one, and not the one of its name" {
  chart = each("", chart_of(unwinnable), chart_of(par_four).replace("\n", "..\n") + "__")
  kept = KeptGame { title: "Virga", moves: [], chart }
  expect opening(kept, Scores()) == Session(campaign.levels[0])
}
