// The page, from top to bottom.
import ./board { Board }
import ./dashboard { Dashboard }
import ./ending { Ending }
import ./keys
import ./menu { Menu }
import ./play
import ./scenery { Scenery }
import ./words { describe_hint }

view Page() {
  <main class="game dark" on.keydown={keys.press(event)}>
    <Scenery/>
    <Menu/>
    <Intro/>
    <Board/>
    <Dashboard/>
  </main>
}

view Intro() {
  <div
    class="intro"
    class.ended={play.shown_outcome != :playing}
    class.hinting={play.hint is not none}
  >
    <hgroup>
      <h2>{play.level.title}</h2>
      <p class="note">{play.level.note}</p>
      <p id="hint" role="status">
        if play.hint is some(hint) { <mark>{describe_hint(hint)}</mark> }
      </p>
    </hgroup>
    <Ending/>
  </div>
}
