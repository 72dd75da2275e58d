// The draft's cells, and the pieces that can be put in them.
import ./draft
import ./made/grid { Piece }
import ./rules/cell { Cell }
import ./rules/column { Plot }
import ./specimen { Specimen }
import ./words { describe_piece }

const airs: List<Cell> = [
  :dry, :damp, :cold(0), :cold(1),
  :cloud(1), :cloud(2), :cloud(3), :cloud(4), :cloud(5), :cloud(6), :cloud(7), :cloud(8), :cloud(9),
]

const plots: List<Plot> = [:sand, :hay, :garden(1), :garden(2), :garden(3)]

pub view Easel() {
  // There's one of each in hand, so that any cell can be pressed at any time.
  var air: Piece = :air(:cloud(5))
  var ground: Piece = :ground(:garden(1))

  <div class="easel">
    <div id="draft" role="group" aria-label="The draft" style.--columns={draft.grid.width()}>
      for row in 0..=draft.grid.height() {
        is_ground = row == draft.grid.height()
        place = if is_ground { "Ground" } else { "Layer {row + 1}" }
        <div class="cells" class.ground={is_ground}>
          for x in 0..draft.grid.width() {
            piece = draft.grid.piece_at(x, row)
            <button
              id="cell-{x}-{row}"
              class="plain"
              aria-label="{place}, column {x + 1}: {describe_piece(piece)}"
              on.click={draft.change_to(
                draft.grid.with_piece(x, row, if is_ground { @ground } else { @air })
              )}
            >
              <Specimen piece={piece}/>
            </button>
          }
        </div>
      }
    </div>
    <div class="pieces">
      <p>"Choose a piece, then press where it goes."</p>
      <Pieces name="Air" pieces={airs.map(cell => Piece.air(cell))} chosen={edit @air}/>
      <Pieces name="Ground" pieces={plots.map(plot => Piece.ground(plot))} chosen={edit @ground}/>
    </div>
  </div>
}

view Pieces(name: Str, pieces: [Piece], edit chosen: Piece) {
  <div class="choices" role="radiogroup" aria-label={name}>
    for i, piece in pieces key i {
      <div class="piece" class.ground={piece is :ground(_)}>
        <Specimen piece={piece}/>
        <input
          type="radio"
          name="chosen-{name}"
          aria-label={describe_piece(piece)}
          title={describe_piece(piece)}
          checked={piece == @chosen}
          on.change={@chosen = piece}
        />
      </div>
    }
  </div>
}
