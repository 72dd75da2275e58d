// A made sky as it's saved and sent, and the one way from there to a level.
import json { Json }
import unicode
import ../rules/level { Level }
import ./grid { Grid }
import ./verdict { verdict_on }

const longest_name = 30

// It may have been written by anyone, so it has no par.
pub data Design is Json { name: Text, chart: Text }

pub fn Design.of(level: Level) -> Design { Design { name: level.title, chart: level.chart } }

// Whether it's just as the maker would write it. A sky has one such chart, so that can stand for
// it.
pub fn Design.is_well_formed(self) -> Bool {
  @name == name_for(@name) and Grid.read(@chart)?.chart() == @chart
}

// Returns none unless it's well formed, and its sky has a par.
pub fn Design.level(self) -> Level? {
  claim (result is not none)
    == (@is_well_formed() and Grid.read(@chart) is some(grid) and verdict_on(grid) is :par(_))
  claim if result is some(level) {
    level.is_made and level.title == @name and level.chart == @chart and level.has_true_par()
  }

  if not @is_well_formed() { return none }
  :par(par) = verdict_on(try Grid.read(@chart)) else return none
  Level {
    title: @name,
    note: "Someone made this sky, and it can be won.",
    hour: :morning,
    par,
    chart: @chart,
    is_made: true,
  }
}

// What a sky is called when this has been typed for its name.
pub fn name_for(typed: Str) -> Text {
  claim 1 <= result.char_count() <= 30

  name = unicode.trim(unicode.trim(typed).first_chars(longest_name))
  if name.is_empty() { "A Nameless Sky" } else { name }
}

// What's left in the name's field. Spaces at its ends stay, since another word may be coming. So
// do those before a cut, or the next key would take their place.
pub fn cut_to_fit(typed: Str) -> Text {
  name = unicode.trim(typed)
  if name.char_count() <= longest_name { typed } else { name.first_chars(longest_name) }
}
