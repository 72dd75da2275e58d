// The sky that's in the maker. It's kept in the browser, and has nothing to do with any game.
import storage
import ./made/design { Design, cut_to_fit, name_for }
import ./made/grid { Grid }

// What Undo goes back to. Only a copy has a `name`, so other steps leave alone one that's typed
// later.
data Step { grid: Grid, name: Text? = none }

var steps: List<Step> = []

// This is saved at every change, so a notice that storage is full would never go away.
live saved_draft = storage.slot(
  "draft",
  Design { name: "", chart: Grid.blank().chart() },
  shows_notice: false,
  on.outside_change: @steps.clear(),
)

pub live typed_name = cut_to_fit(@saved_draft.value.name)
pub live grid = Grid.read(@saved_draft.value.chart) else Grid.blank()
pub live design = Design { name: name_for(@typed_name), chart: @grid.chart() }
pub live can_undo = not @steps.is_empty()

pub fn rename(typed: Str) { keep(@grid, cut_to_fit(typed)) }

pub fn change_to(next: Grid) {
  if next == @grid { return }
  @steps.push(Step { grid: @grid })
  keep(next, @typed_name)
}

pub fn copy_from(original: Design) {
  next = Grid.read(original.chart) else panic("every sky fits the maker")
  if next == @grid and original.name == @typed_name { return }
  @steps.push(Step { grid: @grid, name: @typed_name })
  keep(next, original.name)
}

pub fn undo() {
  step = @steps.pop() else return
  keep(step.grid, step.name else @typed_name)
}

fn keep(next: Grid, name: Str) { @saved_draft.set(Design { name, chart: next.chart() }) }
