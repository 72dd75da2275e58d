import ../rules/helpers { chart_of }
import ./helpers as made { par_four, with_cloud_of }

fn entry(name: Str, rows: Str) -> Entry {
  Entry { design: Design { name, chart: chart_of(rows) }, par: 4 }
}

fn read_between(saved: Str) -> List<Text>? {
  (first, last) = (entry("First", par_four), entry("Last", with_cloud_of(6)))
  entries = try read_entries("[{json.encode(first)},{saved},{json.encode(last)}]")
  entries.map(it => it.design.name)
}

test "any JSON in the saved list that isn't an entry is ignored by itself" (sample: json.Sample) {
  expect read_between(sample.tree().json()) == ["First", "Last"]
}

test "a saved entry that's damaged, outside the limits or a repeat is ignored by itself" {
  sound = json.encode(entry("Middle", with_cloud_of(7)))
  expect read_between(sound) == ["First", "Middle", "Last"]
  (part, damage) = each(
    (":4", ":-4"),
    (":4", `:"4"`),
    ("7", "x"),
    ("7", "7."),
    ("7", "5"),
    ("Middle", ""),
    (`"Middle"`, "null"),
  )

  expect read_between(sound.replace(part, damage)) == ["First", "Last"]
}

test "half of a surrogate pair in a name is read as a replacement character" {
  saved = json.encode(entry("Middle", with_cloud_of(7))).replace("Middle", `\ud800`)
  expect read_between(saved) == ["First", "\u{fffd}", "Last"]
}

test "saved text that isn't a list can't be read as entries" {
  expect read_entries(each("", "7", "\{}", "[")) is none
}

type Drops = Int where 5 <= it <= 9
type Change = open(Drops, name: Bool) | remove(Drops)

fn after(entries: [Entry], changes: [Change]) -> List<Entry> {
  var changed: List<Entry> = entries
  for change in changes {
    (:open(drops, _) | :remove(drops)) = change
    sky = entry(if change is :open(_, true) { "A" } else { "B" }, with_cloud_of(drops))
    changed = after_removing(changed, sky.design.chart)
    if change is :open(..) { changed.insert(0, sky) }
  }

  changed
}

test "joining another tab's change to the list is like making it here, after this tab's own" (
  earlier: List<Change>,
  own: List<Change>,
  change: Change,
) {
  base = after([], earlier)
  (ours, theirs) = (after(base, own), after(base, [change]))
  expected = if theirs == base { ours } else { after(ours, [change]) }
  expect merge_entries(base, ours, theirs) == expected
}
