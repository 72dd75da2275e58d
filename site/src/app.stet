import ./board { Board }
import ./dashboard { Dashboard }
import ./ending { Ending }
import ./menu { Menu }
import ./play
import ./scenery { Scenery }

view Page() {
  <main class="game dark">
    <Scenery/>
    <Menu/>
    <div class="intro" class.covered={play.shown_outcome != :playing}>
      <hgroup>
        <h2>{play.level.title}</h2>
        <p>{play.level.note}</p>
      </hgroup>
      <Ending/>
    </div>
    <Board/>
    <Dashboard/>
  </main>
}
