// "Your skies", at the end of the list of skies.
import widgets/dialog
import ./draft
import ./made/design { Design }
import ./made/entries { Entry }
import ./play
import ./saved/best_scores
import ./saved/your_skies
import ./share { CopyLink }
import ./stars { Stars }
import ./words { unplayable }

pub view YourSkies(on.choose, on.edit) {
  // The list takes the focus when a row that had it is removed.
  <ul id="yours" tabindex="-1" aria-label="Your skies">
    for entry in your_skies.value key entry.design.chart {
      <Row entry={entry} on.choose={on.choose()} on.edit={on.edit()}/>
    }
  </ul>
  if your_skies.value.is_empty() { <p>"The skies that you make, or are sent, will be here."</p> }
}

view Row(entry: Entry, on.choose, on.edit) {
  var is_asking = false

  // This happens only if what's saved has been tampered with.
  var is_refused = false
  live name = entry.design.name
  live stars = entry.stars(best_scores.value)
  live is_current = play.level.is_made and play.level.chart == entry.design.chart

  // Unlike a handler, a task ends with its view. So the question goes if the list or the row does.
  task ask {
    run while @is_asking

    await ask_to_remove(entry.design)
    @is_asking = false
  }

  <li>
    <button
      class="plain sky"
      aria-label="{@name}, {@stars.with_noun("star", "stars")}"
      aria-current={if @is_current { "true" } else { "false" }}
      autofocus={@is_current}
      on.click={
        if play.open_made(entry.design, :choice) { on.choose() } else { @is_refused = true }
      }
    >
      <span class="title" dir="auto">{@name}</span>
      <Stars count={@stars}/>
    </button>
    <button
      on.click={
        draft.copy_from(entry.design)
        on.edit()
      }
    >
      "Edit"
    </button>
    <CopyLink design={entry.design}/>
    <button on.click={@is_asking = true}>"Remove"</button>
    if @is_refused { <p role="alert">{unplayable}</p> }
  </li>
}

pub fn ask_to_remove(design: Design) {
  question = "Remove \"{design.name}\"?"
  if await dialog.confirm(question, accept: "Remove", decline: "Keep", is_destructive: true) {
    your_skies.remove(design.chart)
  }
}
