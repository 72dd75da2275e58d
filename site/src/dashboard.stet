// The strip under the plain, with the count of moves, the water's whereabouts and the main buttons.
import icons { Icon }
import ./play
import ./rules/ledger { ledger_of }

pub view Dashboard() {
  live moves = play.game.moves.size

  <footer>
    <dl class="score">
      <div>
        <dt>"Moves"</dt>
        <dd id="moves">"{@moves}"</dd>
        if play.is_hinted { <dd id="hinted">"Hinted"</dd> }
      </div>
      <div><dt>"Par"</dt><dd id="par">"{play.level.par}"</dd></div>
    </dl>
    <Water/>
    <div class="buttons">
      <button
        data-tip="With a hint, two stars at most"
        disabled={play.is_over}
        on.click={play.ask_for_hint()}
      >
        <Icon name={icons.lightbulb}/>"Hint"
      </button>
      <button disabled={@moves == 0} on.click={play.take_back()}>
        <Icon name={icons.undo_2}/>"Undo"
      </button>
      <button disabled={not play.can_restart} on.click={play.start_over()}>
        <Icon name={icons.rotate_ccw}/>"Restart"
      </button>
    </div>
  </footer>
}

// There's a bead for each drop in the level. They change color, and their number never changes.
view Water() {
  live ledger = ledger_of(play.game.sky)

  <div class="water">
    <div class="beads" aria-hidden="true" style.--count={play.game.sky.water}>
      for i in 0..play.game.sky.water {
        <span
          class.in-air={@ledger.in_clouds <= i < @ledger.in_clouds + @ledger.in_air}
          class.on-ground={i >= @ledger.in_clouds + @ledger.in_air}
        ></span>
      }
    </div>
    <p id="water">
      <b>"{@ledger.in_clouds}"</b>" in clouds + "
      <b class="in-air">"{@ledger.in_air}"</b>" in the air + "
      <b class="on-ground">"{@ledger.on_ground}"</b>" landed = "
      <b>"{play.game.sky.water}"</b>
    </p>
  </div>
}
