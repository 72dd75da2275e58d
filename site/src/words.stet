// Puts the sky into words.
import ./made/grid { Piece }
import ./made/verdict { Verdict }
import ./rules/cell { Cell }
import ./rules/column { Column }
import ./rules/hint { Hint }
import ./rules/sky { Sky }

// An entry of "Your skies" says this in place of opening or giving a link.
pub const unplayable = "That isn't a sky that can be played."

// People count the layers from 1, at the top.
pub fn describe_layer(sky: Sky, layer: Size) -> Text {
  cells = sky.columns.map(column => describe_cell(column.air[layer]))
  "Layer {layer + 1}: {cells.join(", ")}"
}

pub fn describe_ground(sky: Sky) -> Text {
  "Ground: {sky.columns.map(column => describe_plot(column)).join(", ")}"
}

pub fn describe_hint(hint: Hint) -> Text {
  match hint {
    :slide(move, moves_to_win) => {
      moves = moves_to_win.with_noun("move", "moves")
      "Slide layer {move.layer + 1} {move.direction.name}. You can win in {moves} from here."
    }
    :go_back(moves) => "There's no way to win from here. Undo {moves.with_noun("move", "moves")}."
  }
}

pub fn describe_verdict(verdict: Verdict) -> Text {
  match verdict {
    :needs_garden => "It needs a garden."
    :needs_cloud => "It needs a cloud."
    :too_big => "It's too big to check."
    :hopeless => "It can't be won."
    :par(moves) => "Par {moves}."
  }
}

pub fn describe_piece(piece: Piece) -> Text {
  match piece {
    :air(cell) => describe_cell(cell)
    :ground(plot) => describe_plot(Column { air: [], plot })
  }
}

fn describe_cell(cell: Cell) -> Text {
  match cell {
    :dry => "dry"
    :damp => "damp"
    :cold(0) => "cold"
    :cold(gathered) => "cold with {gathered.with_noun("drop", "drops")}"
    :cloud(drops) => "cloud of {drops}"
  }
}

fn describe_plot(column: Column) -> Text {
  match column.plot {
    :sand => if column.landed > 0 { "puddle" } else { "sand" }
    :hay => if column.landed > 0 { "wet hay" } else { "hay" }
    :garden(_) if column.thirst() > 0 => "garden that needs {column.thirst()}"
    :garden(_) => "watered garden"
  }
}
