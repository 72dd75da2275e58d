// The page, from top to bottom.
import site
import widgets/dialog
import widgets/toasts
import ./board { Board }
import ./dashboard { Dashboard }
import ./draft
import ./ending { Ending }
import ./keys
import ./menu { Menu }
import ./play
import ./rules/scores { Scores }
import ./rules/session { Session }
import ./saved/best_scores
import ./saved/kept_game
import ./saved/your_skies as saved_skies
import ./scenery { Scenery }
import ./sound
import ./words { describe_hint }
import ./your_skies

const config = site.Config {
  // In JavaScript, the largest made sky would leave a slow device too little of its two seconds.
  wasm: ["site/src/rules/searches"],
  // The script in index.html only says that WebAssembly is missing, and reads no attribute.
  permissions: [:script_reads(:in_index_html, :only_text)],
}

// Whatever handlers are added, only `play.slide` makes a move or saves a score. `record_win` has it
// prove that the game was won.
claim never uses Session.play except [play.slide]
claim never uses best_scores.record_win except [play.slide]
claim never uses Scores.record except [best_scores.record_win]

// Nothing removes a sky but the function that asks first.
claim never uses saved_skies.remove except [your_skies.ask_to_remove]

claim never uses Storage.set except [
  best_scores.record_win,
  kept_game.keep,
  kept_game.erase,
  saved_skies.add,
  saved_skies.remove,
  sound.toggle,
  draft.keep,
]

view Page() {
  <main class="game dark" on.keydown={keys.press(event)} on.keyup={keys.release(event)}>
    <Scenery/>
    <Menu/>
    <Intro/>
    <Board/>
    <Dashboard/>
    <dialog.ConfirmDialog/>
    <toasts.ToastList/>
  </main>
}

view Intro() {
  <div
    class="intro"
    class.ended={play.shown_outcome != :playing}
    class.hinting={play.hint is not none}
  >
    <hgroup>
      <h2 dir="auto" class.long={play.level.title.char_count() > 20}>{play.level.title}</h2>
      <p class="note">{play.level.note}</p>
      <p id="hint" role="status">
        if play.hint is some(hint) { <mark>{describe_hint(hint)}</mark> }
      </p>
    </hgroup>
    <Ending/>
  </div>
}
