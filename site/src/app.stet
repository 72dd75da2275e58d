import ./board { Board }
import ./dashboard { Dashboard }
import ./ending { Ending }
import ./play
import ./scenery { Scenery }

view Page() {
  <main class="game dark">
    <Scenery/>
    <header><h1>"Rain That Never Lands"</h1></header>
    <div class="intro" class.covered={play.shown_outcome != :playing}>
      <hgroup>
        <h2>{play.level.title}</h2>
        <p>{play.level.note}</p>
      </hgroup>
      <Ending/>
    </div>
    <Board/>
    <Dashboard/>
  </main>
}
