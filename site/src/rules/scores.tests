import json
import ../levels/campaign
import ../made/helpers as made { first_drop, made_level, par_four }
import ./helpers { left, level_of, right }
import ./sky { Move }

fn after(title: Str, moves: [Move]) -> Session {
  var session = Session(level_of(title, ". 3 . . / 1 _ _ H"))
  for move in moves { _ = session.play(move) }

  session
}

test "a game that's open, spoiled or out of rain leaves no score" {
  var scores = Scores()
  scores.record(
    after("A", each([], [right(0)], [right(0), right(0)], [right(0), left(0), right(0)]))
  )
  expect scores.best.is_empty()
}

test "each level keeps its own best win, in the form that browsers already hold" {
  var scores = json.decode<Scores>(`{"best":{"A":2}}`)
  slow = [right(0), left(0), left(0)]
  scores.record(after("A", slow))
  scores.record(after("B", slow))
  expect json.encode(scores) == `{"best":{"A":2,"B":3}}`
  scores.record(after("B", [left(0)]))
  expect json.encode(scores) == `{"best":{"A":2,"B":1}}`
}

test "made skies share a score just if they have the same cells, and never with the eighteen" {
  var session = Session(made_level("First Drop", first_drop)), scores = Scores()
  _ = session.play(right(2))
  scores.record(session)
  expect scores.stars(made_level("Another name", first_drop)) == 3
  expect scores.stars(made_level("First Drop", par_four)) == 0
  expect campaign.levels.all(level => scores.stars(level) == 0)
  expect json.encode(scores) == `{"best":{"made:..3..\n..~..\n.~...\n__1__":1}}`
}

type Entry = whole(Int) | half_over(i32) | quoted(Int) | listed(i32) | other(json.Sample)

// JSON often quotes a number that JavaScript would round, and such a score has always earned stars.
fn long_number_in_quotes(value: Str) -> Int? {
  number = try value.replace("\"", "").to_int()
  is_rounded = number >= 1 << 53 or number <= -(1 << 53)
  if is_rounded and value == "\"{number}\"" { number } else { none }
}

test "each saved score is read by itself, whatever is saved beside it" (entries: List<Entry>) {
  var members = List<Text>(), expected = Map<Text, Int>()
  for index, entry in entries {
    title = "Sky {index}"
    value = match entry {
      :whole(moves) => "{moves}"
      :half_over(moves) => "{moves}.5"
      :quoted(moves) => "\"{moves}\""
      :listed(moves) => "[{moves}]"
      :other(sample) => if sample.tree() is :number(_) { "null" } else { sample.tree().json() }
    }

    members.push("\"{title}\":{value}")
    if entry is :whole(moves) { expected[title] = moves }
    if long_number_in_quotes(value) is some(moves) { expected[title] = moves }
  }

  expect read_scores("\{\"best\":\{{members.join(",")}\}\}")?.best == expected
}

test "text that isn't a list of scores can't be read" {
  expect read_scores(each("", "7", "null", "[1]", `{"best":7}`, `{"best":[1]}`, `{"best":{"A":1`))
    is none
}

test "a saved score that's a whole number is taken on trust, however it's written" {
  (written, moves) = each(
    ("0", 0),
    ("-4", -4),
    ("3.0", 3),
    ("1e1", 10),
    ("9007199254740993", 9007199254740993),
    (`"9022036857758070"`, 9022036857758070),
    ("99999999999999999999", Int.max_value()),
  )

  scores = read_scores(`{"best":{"A": ?,"B":"Infinity","C":"NaN","D":2}}`.replace("?", written))
  expect json.encode(scores) == `{"best":{"A":?,"D":2}}`.replace("?", "{moves}")
}

test "whatever scores were saved read back the same" (scores: Scores) {
  expect read_scores(json.encode(scores)) == scores
}
