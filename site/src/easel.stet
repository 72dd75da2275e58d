// The draft's cells, and the pieces that can be put in them.
import ./draft
import ./keys
import ./made/grid { Piece }
import ./rules/cell { Cell }
import ./rules/chart { read_cell, read_plot }
import ./rules/column { Plot }
import ./specimen { Specimen }
import ./words { describe_piece }

const airs: List<Cell> = [
  :dry, :damp, :cold(0), :cold(1),
  :cloud(1), :cloud(2), :cloud(3), :cloud(4), :cloud(5), :cloud(6), :cloud(7), :cloud(8), :cloud(9),
]

const plots: List<Plot> = [:sand, :hay, :garden(1), :garden(2), :garden(3)]

pub view Easel() {
  // There's one of each in hand, so that any cell can be pressed at any time.
  var air: Piece = :air(:cloud(5))
  var ground: Piece = :ground(:garden(1))

  // Tab stops at just one cell, which is the nearest to the last that had the focus.
  var visited: (Size, Size) = (0, 0)
  live stop = (min(@visited.0, draft.grid.width() - 1), min(@visited.1, draft.grid.height()))

  <div class="easel">
    <div id="draft" role="group" aria-label="The draft" style.--columns={draft.grid.width()}>
      for row in 0..=draft.grid.height() {
        is_ground = row == draft.grid.height()
        place = if is_ground { "Ground" } else { "Layer {row + 1}" }
        <div class="cells" class.ground={is_ground}>
          for x in 0..draft.grid.width() {
            piece = draft.grid.piece_at(x, row)
            <button
              id="cell-{x}-{row}"
              class="plain"
              aria-label="{place}, column {x + 1}: {describe_piece(piece)}"
              tabindex={if @stop == (x, row) { 0 } else { -1 }}
              autofocus={x == 0 and row == 0}
              on.focus={@visited = (x, row)}
              on.click={put(x, row, if is_ground { @ground } else { @air })}
              on.keydown={press(event, x, row)}
            >
              <Specimen piece={piece}/>
            </button>
          }
        </div>
      }
    </div>
    <div class="pieces">
      <p>"Choose a piece, then press where it goes."</p>
      <Pieces name="Air" pieces={airs.map(cell => Piece.air(cell))} chosen={edit @air}/>
      <Pieces name="Ground" pieces={plots.map(plot => Piece.ground(plot))} chosen={edit @ground}/>
      <p class="keys">
        "Or move with the arrow keys, and type " <kbd>". ~ o *"</kbd> " for air, "
        <kbd>"_ H"</kbd>
        " for sand or hay, or a number for a cloud or a garden. "
        <kbd>"Z"</kbd>
        " undoes."
      </p>
    </div>
  </div>
}

fn put(x: Size, row: Size, piece: Piece) { draft.change_to(draft.grid.with_piece(x, row, piece)) }

// In a cell, an arrow key goes to the next one, and a piece's mark places it.
fn press(event: KeyEvent, x: Size, row: Size) {
  if step_for(event.key) is some((across, down)) {
    next_x = (x + across).clamp(0, draft.grid.width() - 1)
    Window.focus("cell-{next_x}-{(row + down).clamp(0, draft.grid.height())}")
  } else {
    put(x, row, piece_typed(event, row == draft.grid.height()) else return)
  }

  event.prevent_default()
}

table step_for(key: Str) -> (Int, Int)? {
  "ArrowLeft"  => (-1, 0)
  "ArrowRight" => (1, 0)
  "ArrowUp"    => (0, -1)
  "ArrowDown"  => (0, 1)
  else         => none
}

fn piece_typed(event: KeyEvent, is_ground: Bool) -> Piece? {
  // Shortcuts are the browser's. But Windows reports AltGr, which many need for ~, as Ctrl and Alt.
  if event.meta or (event.ctrl and not event.alt) { return none }
  key = keys.as_meant(event).key
  [mark] = (if is_ground { key.upper_ascii() } else { key.lower_ascii() }).bytes else return none
  if is_ground { :ground(try read_plot(mark)) } else { :air(try read_cell(mark)) }
}

view Pieces(name: Str, pieces: [Piece], edit chosen: Piece) {
  <div class="choices" role="radiogroup" aria-label={name}>
    for i, piece in pieces key i {
      <div class="piece" class.ground={piece is :ground(_)}>
        <Specimen piece={piece}/>
        <input
          type="radio"
          name="chosen-{name}"
          aria-label={describe_piece(piece)}
          title={describe_piece(piece)}
          checked={piece == @chosen}
          on.change={@chosen = piece}
        />
      </div>
    }
  </div>
}
