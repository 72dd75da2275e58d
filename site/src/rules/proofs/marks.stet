// Why two skies with the same fingerprint take the same number of moves to win.
import ../position { Position, Strip }
import ../sky { Move }
import ../solver { mark_of }

pub spec fn marks_of(position: Position) -> List<Int> {
  [position.layers] + marks_of_strips(position.strips)
}

pub spec fn marks_of_strips(strips: [Strip]) -> List<Int> {
  decreases strips.size

  last = strips.last() else return []
  marks_of_strips(strips[..strips.size - 1])
    + [plot_mark(last)]
    + last.air.map(cell => mark_of(cell))
}

spec fn plot_mark(strip: Strip) -> Int {
  if strip.plot is :hay { -1 - strip.landed } else { strip.thirst() }
}

pub proof fn same_marks_win_alike(one: Position, other: Position, moves: Int) {
  require marks_of(one) == marks_of(other)
  claim one.can_be_won_within(moves) == other.can_be_won_within(moves)

  marks_read_back(one.strips, other.strips, one.layers)
  alike_win_alike(one, other, moves)
}

spec fn are_alike(ones: [Strip], others: [Strip]) -> Bool {
  ones.size == others.size and every x, one in ones {
    one.air == others[x].air and plot_mark(one) == plot_mark(others[x])
  }
}

proof fn marks_read_back(ones: [Strip], others: [Strip], layers: Int) {
  require every strip in ones { strip.air.size == layers }
  require every strip in others { strip.air.size == layers }
  require marks_of_strips(ones) == marks_of_strips(others)
  decreases ones.size
  claim are_alike(ones, others)

  if ones.last() is some(one) and others.last() is some(other) {
    (earlier, other_earlier) = (ones[..ones.size - 1], others[..others.size - 1])
    marks_read_back(earlier, other_earlier, layers)
  }
}

proof fn alike_win_alike(one: Position, other: Position, moves: Int) {
  require one.layers == other.layers and are_alike(one.strips, other.strips)
  decreases max(moves, 0)
  claim one.can_be_won_within(moves) == other.can_be_won_within(moves)

  alike_end_alike(one, other)
  if moves > 0 {
    prove every move: Move {
      if one.allows(move) {
        one.after(move).can_be_won_within(moves - 1)
          == other.after(move).can_be_won_within(moves - 1)
      }
    } by {
      stay_alike(one, other, move)
      alike_win_alike(one.after(move), other.after(move), moves - 1)
    }
  }
}

proof fn alike_end_alike(one: Position, other: Position) {
  require are_alike(one.strips, other.strips)
  claim one.is_hay_dry() == other.is_hay_dry() and one.is_watered() == other.is_watered()
  claim one.has_clouds() == other.has_clouds()
}

proof fn stay_alike(one: Position, other: Position, move: Move) {
  require one.layers == other.layers and are_alike(one.strips, other.strips)
  require one.allows(move) and other.allows(move)
  claim one.after(move).layers == other.after(move).layers
  claim are_alike(one.after(move).strips, other.after(move).strips)

  prove are_alike(one.slid(move).strips, other.slid(move).strips)
  prove are_alike(one.slid(move).rained().strips, other.slid(move).rained().strips)
}
