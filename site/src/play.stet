// The game that's being played, and all that changes it.
import ./animation
import ./hand
import ./levels/campaign
import ./levels/visit
import ./made/design { Design }
import ./rules/game { Outcome }
import ./rules/level { Level }
import ./rules/session { Session }
import ./rules/sky { Move }
import ./saved/best_scores
import ./saved/kept_game
import ./saved/your_skies
import ./turn { Turn }

// The kept game is read only here and for a link, so that another tab's moves never reach this one.
var session = visit.opening(kept_game.value, best_scores.value)
pub live level = @session.level
pub live game = @session.game
pub live hint = @session.hint
pub live is_hinted = @session.is_hinted
pub live stars = @session.stars()

pub live next_level = campaign.after(@level)
pub live is_over = @game.outcome() != :playing
pub live can_restart = not @game.moves.is_empty() or @is_hinted

// The page keeps quiet about the end until the last drop has fallen.
pub live shown_outcome: Outcome = if animation.turn is none { @game.outcome() } else { :playing }

// `shift` is how far the layer has already been dragged.
pub fn slide(move: Move, shift: F64 = 0.0) {
  before = @game
  showers = @session.play(move) else return
  if @game.outcome() == :watered { best_scores.record_win(@session) }
  kept_game.keep(@session)
  cut_short()
  animation.ease_in(move.layer, shift - F64(move.direction.step))
  animation.play_out(Turn { slid: before.sky.slid(move), showers }, @game.outcome())
}

pub fn take_back() {
  move = @session.undo() else return
  kept_game.keep(@session)
  cut_short()
  animation.ease_in(move.layer, F64(move.direction.step))
}

pub fn start_over() {
  is_a_change = @can_restart
  @session.restart()
  if is_a_change { kept_game.keep(@session) }
  cut_short()
}

// How a sky comes to be opened. Any button that opens one makes a choice.
pub type Way = choice | link

// Chooses one of the eighteen, or the daily sky.
pub fn open_built_in(next: Level) {
  require not next.is_made

  open(next, :choice)
}

// Returns false, and changes nothing, if it can't be played.
pub fn open_made(design: Design, way: Way) -> Bool {
  open(design.level() else return false, way)
  your_skies.add(@level)
  true
}

// A link goes by the kept game, as a visit does, and a choice by this tab's own. Choosing the sky
// that's being played disturbs nothing. Whichever it is, the game becomes the one that's kept.
fn open(next: Level, way: Way) {
  proved require not next.is_made or next.has_true_par()

  if way == :link or next != @level or @is_over {
    @session = match way {
      :link => visit.after_link(kept_game.value, next)
      :choice => visit.after_choice(@session, next)
    }

    hand.clear_chosen_layer()
    cut_short()
  }

  kept_game.keep(@session)
}

// The first hint changes the game. If that weren't kept, a reload would take it back.
pub fn ask_for_hint() {
  was_hinted = @is_hinted
  @session.ask_for_hint()
  if @is_hinted and not was_hinted {
    // The earlier copy goes first, so that it can't come back without its hint if storage is full.
    kept_game.erase()
    kept_game.keep(@session)
  }
}

// Whatever was moving or held belonged to the sky as it used to be.
fn cut_short() {
  animation.stop()
  hand.clear_grip()
}
