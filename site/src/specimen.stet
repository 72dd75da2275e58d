import browser
import ./made/grid { Piece }
import ./paint/specimen { paint_specimen, specimen_height, specimen_width }

// A picture of one piece, as the game draws it.
pub view Specimen(piece: Piece) {
  <canvas
    key={piece}
    width={specimen_width}
    height={specimen_height}
    aria-hidden="true"
    on.mount={if element.get_context("2d") is some(pen) { paint_specimen(pen, piece) }}
  ></canvas>
}
