// What's moving on the screen. The game changes at once, and the picture catches up, so a quick
// player never has to wait.
import ./rules/game { Outcome }
import ./sound
import ./tune { tune_for }
import ./turn { Turn, duration_of }

// A layer that's easing into its place, from a number of cells to the right of it.
pub data Glide { layer: Size, from: F64, began: MonotonicTime }

pub var turn: Turn? = none
pub var turn_began = Clock.monotonic()
pub var glide: Glide? = none

pub fn ease_in(layer: Size, from: F64) { @glide = Glide { layer, from, began: Clock.monotonic() } }

pub action play_out(next: Turn, outcome: Outcome) {
  restart if running

  @turn = next
  @turn_began = Clock.monotonic()
  sound.perform(tune_for(next, outcome))
  await sleep(duration_of(next.length()))
  @turn = none
}

pub fn stop() {
  play_out.stop()
  sound.hush()
  @turn = none
  @glide = none
}
