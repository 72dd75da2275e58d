// The controls that lie over the painted sky. They also describe it, for those who can't see it.
import icons { Icon }
import ./hand
import ./play
import ./rules/sky { Direction, Move }
import ./words { describe_ground, describe_layer }

pub view Board() {
  live sky = play.game.sky

  <div class="stage">
    <div id="air" style.--columns={@sky.columns.size} style.--layers={@sky.layers}>
      for layer in 0..@sky.layers {
        <div class="layer" role="group" aria-label={describe_layer(@sky, layer)}>
          <Track layer={layer}/>
          for direction in Direction.all { <Arrow move={Move { layer, direction }}/> }
        </div>
      }
    </div>
    <p id="chosen" class="sr-only" role="status">
      if hand.chosen_layer is some(layer) { {describe_layer(@sky, layer)} }
    </p>
    <p id="ground" class="sr-only">{describe_ground(@sky)}</p>
  </div>
}

// The part of a layer that can be dragged.
view Track(layer: Size) {
  <div
    class="track"
    class.free={not play.is_over}
    class.chosen={hand.chosen_layer == layer}
    class.held={hand.grip?.layer == layer}
    on.pointerdown={if event.button == 0 { hand.grab(layer, event.id, event.client_x) }}
    on.pointermove={hand.pull(
      event.id,
      event.client_x,
      event.width / F64(play.game.sky.columns.size),
    )}
    on.pointerup={hand.let_go(event.id)}
    on.pointercancel={hand.put_back_if_held_by(:pointer(event.id))}
    on.contextmenu={hand.put_back()}
  ></div>
}

view Arrow(move: Move) {
  <button
    class="plain arrow {move.direction.name}"
    class.hinted={play.hint is some(:slide(hinted, _)) and hinted == move}
    aria-label="Slide layer {move.layer + 1} {move.direction.name}"
    disabled={play.is_over}
    on.click={play.slide(move)}
  >
    <Icon name={if move.direction == :left { icons.chevron_left } else { icons.chevron_right }}/>
  </button>
}
