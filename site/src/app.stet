import ./board { Board }
import ./dashboard { Dashboard }
import ./play
import ./scenery { Scenery }

view Page() {
  <main class="game dark">
    <Scenery/>
    <header><h1>"Rain That Never Lands"</h1></header>
    <hgroup class="intro">
      <h2>{play.level.title}</h2>
      <p>{play.level.note}</p>
    </hgroup>
    <Board/>
    <Dashboard/>
  </main>
}
