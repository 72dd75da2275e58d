import ../rules/helpers { chart_of }
import ./helpers as made { made_level, par_four, unwinnable }

test "a name is trimmed and cut to thirty characters, and a blank one is replaced" {
  (typed, name) = each(
    ("", "A Nameless Sky"),
    (" \t\u{3000}\u{a0}", "A Nameless Sky"),
    ("\u{3000} two  words ", "two  words"),
    ("  " + "🌧".repeat(30), "🌧".repeat(30)),
    ("雨".repeat(31), "雨".repeat(30)),
    ("W".repeat(29) + " W", "W".repeat(29)),
  )

  expect name_for(typed) == name
}

test "whatever is typed, the sky can be played under the name that it gives" (typed: Text) {
  expect name_for(cut_to_fit(typed)) == name_for(typed)
  expect made_level(name_for(typed), ". 1 . / ~ ~ ~ / 1 _ _").title == name_for(typed)
}

// Runs of these soon pass thirty characters, with each kind of key at and around the limit.
table Key         | mark: Str {
  letter          | "a"
  other_letter    | "b"
  picture         | "🌧"
  space           | " "
  wide_space      | "\u{3000}"
  byte_order_mark | "\u{feff}"
}

type Count = Size where 1 <= it <= 16

test "typing a name, from start to end, gives the same name as pasting it" (
  runs: List<(Key, Count)>,
) {
  var field = "", whole = ""
  for (key, count) in runs {
    for _ in 0..count {
      field = cut_to_fit(field + key.mark)
      whole += key.mark
      expect name_for(field) == name_for(whole) and name_for(cut_to_fit(whole)) == name_for(whole)
    }
  }
}

test "a design that the maker wouldn't write, or that has no par, is no level" {
  chart = chart_of(par_four)
  expect Design { name: "A", chart }.level()?.par == 4
  design = each(
    Design { name: "", chart },
    Design { name: " A", chart },
    Design { name: "W".repeat(31), chart },
    Design { name: "A", chart: "{chart}\n" },
    Design { name: "A", chart: chart.replace("5", " 5") },
    Design { name: "A", chart: chart_of(unwinnable) },
    Design { name: "A", chart: chart.replace("1", "_") },
  )

  expect design.level() is none
}
