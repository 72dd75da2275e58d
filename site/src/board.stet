// The controls that lie over the painted sky. They also describe it, for those who can't see it.
import icons { Icon }
import ./play
import ./rules/sky { Direction, Move }
import ./words { describe_ground, describe_layer }

pub view Board() {
  live sky = play.game.sky

  <div class="stage">
    <div id="air" style.--columns={@sky.columns.size} style.--layers={@sky.layers}>
      for layer in 0..@sky.layers {
        <div class="layer" role="group" aria-label={describe_layer(@sky, layer)}>
          for direction in Direction.all { <Arrow move={Move { layer, direction }}/> }
        </div>
      }
    </div>
    <p id="ground" class="sr-only">{describe_ground(@sky)}</p>
  </div>
}

view Arrow(move: Move) {
  <button
    class="plain arrow {move.direction.name}"
    aria-label="Slide layer {move.layer + 1} {move.direction.name}"
    disabled={play.is_over}
    on.click={play.slide(move)}
  >
    <Icon name={if move.direction == :left { icons.chevron_left } else { icons.chevron_right }}/>
  </button>
}
