// The card that says how a game ended, and offers the next step.
import icons { Icon }
import ./menu
import ./play
import ./stars { Stars }

pub view Ending() {
  <div class="ending" role="status">
    match play.shown_outcome {
      :playing => {}
      :watered => <Win/>
      :hay_spoiled => <Loss title="The hay is wet" reason="One drop is enough to spoil it."/>
      :out_of_rain => <Loss title="The clouds are spent" reason="A garden is still thirsty."/>
    }
  </div>
}

view Win() {
  live moves = play.game.moves.size
  live took = @moves.with_noun("move", "moves")

  <section>
    <Stars count={play.stars}/>
    <div>
      <h3>"The rain has landed"</h3>
      if @moves > play.level.par {
        <p>"{@took}. It can be done in {play.level.par}."</p>
      } else if play.is_hinted {
        <p>"{@took}, with a hint. Win without one for three stars."</p>
      } else {
        <p>"{@took}, and it can't be done in fewer."</p>
      }
    </div>
    if play.next_level is some(next) {
      <button class="primary" autofocus on.click={play.open_built_in(next)}>
        "Next sky"<Icon name={icons.arrow_right}/>
      </button>
    } else {
      <button class="primary" autofocus on.click={menu.show(:skies)}>"Choose a sky"</button>
    }
  </section>
}

view Loss(title: Str, reason: Str) {
  <section>
    <div><h3>{title}</h3><p>{reason}</p></div>
    <button class="primary" autofocus on.click={play.start_over()}>"Try again"</button>
  </section>
}
