// The game that's being played, and the move that's playing out on the screen.
import extra/undo
import ./levels/campaign
import ./rules/game { Game, Outcome }
import ./rules/level { Level }
import ./rules/sky { Move }
import ./saved
import ./turn { Turn }

// A layer that's easing into its place, from a number of cells to the right of it.
pub data Glide { layer: Size, from: F64 }

pub var level = campaign.first_unwon(saved.scores)
pub var game = @level.start()
var history = undo.History<Game>.new()

// The game changes at once, and the picture catches up. So a quick player never has to wait.
pub var turn: Turn? = none
pub var glide: Glide? = none
pub var changed_at = Clock.monotonic()

pub live next_level = campaign.after(@level)
pub live is_over = @game.outcome() != :playing

// The page keeps quiet about the end until the last drop has fallen.
pub live shown_outcome: Outcome = if @turn is none { @game.outcome() } else { :playing }

pub fn slide(move: Move) {
  before = @game
  showers = @game.play(move) else return
  @history.record(before)
  if @game.outcome() == :watered { saved.record_win(@level.title, @game.moves.size) }
  @glide = Glide { layer: move.layer, from: F64(-move.direction.step) }
  @changed_at = Clock.monotonic()
  play_out(Turn { slid: before.sky.slid(move), showers })
}

pub fn take_back() {
  move = @game.moves.last() else return
  @history.undo(edit @game)
  cut_short()
  @glide = Glide { layer: move.layer, from: F64(move.direction.step) }
}

pub fn open(next: Level) {
  @level = next
  start_over()
}

pub fn start_over() {
  @game = @level.start()
  @history.clear()
  cut_short()
}

fn cut_short() {
  play_out.stop()
  @turn = none
  @glide = none
  @changed_at = Clock.monotonic()
}

action play_out(next: Turn) {
  restart if running

  @turn = next
  await sleep(Duration.from_ms((next.length() * 1000.0).to_int_clamped(0, 10_000)))
  @turn = none
}
