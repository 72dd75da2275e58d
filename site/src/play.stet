// The game that's being played, and what's moving on the screen because of it.
import ./grip { Grip, Holder }
import ./levels/campaign
import ./levels/visit { KeptGame }
import ./made/design { Design }
import ./rules/column { Drop }
import ./rules/game { Outcome }
import ./rules/level { Level }
import ./rules/session { Session }
import ./rules/sky { Move }
import ./saved/best_scores
import ./saved/kept_game
import ./saved/your_skies
import ./sound
import ./tune { tune_for }
import ./turn { Turn, duration_of }

// A layer that's easing into its place, from a number of cells to the right of it.
pub data Glide { layer: Size, from: F64, began: MonotonicTime }

// The kept game is read only here and for a link, so that another tab's moves never reach this one.
var session = visit.opening(kept_game.value, best_scores.value)
pub live level = @session.level
pub live game = @session.game
pub live hint = @session.hint
pub live is_hinted = @session.is_hinted
pub live stars = @session.stars()

// The layer that the arrow keys slide. There's none until one of them has been pressed.
pub var chosen_layer: Size? = none

// The game changes at once, and the picture catches up. So a quick player never has to wait.
pub var turn: Turn? = none
pub var turn_began = Clock.monotonic()
pub var glide: Glide? = none
pub var grip: Grip? = none

pub live next_level = campaign.after(@level)
pub live is_over = @game.outcome() != :playing
pub live can_restart = not @game.moves.is_empty() or @is_hinted

// The page keeps quiet about the end until the last drop has fallen.
pub live shown_outcome: Outcome = if @turn is none { @game.outcome() } else { :playing }

// Where each column's drops would fall if the layer that's held were moved.
pub live forecast: List<List<Drop>> = @grip?.move().map(move => @game.forecast(move)) else []

live is_dragging = @grip?.holder is some(:pointer(_))

// `shift` is how far the layer has already been dragged.
pub fn slide(move: Move, shift: F64 = 0.0) {
  before = @game
  showers = @session.play(move) else return
  if @game.outcome() == :watered { best_scores.record_win(@session) }
  kept_game.keep(@session)
  cut_short()
  ease_in(move.layer, shift - F64(move.direction.step))
  play_out(Turn { slid: before.sky.slid(move), showers })
}

pub fn take_back() {
  move = @session.undo() else return
  kept_game.keep(@session)
  cut_short()
  ease_in(move.layer, F64(move.direction.step))
}

pub fn start_over() {
  is_a_change = @can_restart
  @session.restart()
  if is_a_change { kept_game.keep(@session) }
  cut_short()
}

pub fn open(next: Level) {
  require not next.is_made

  switch_to(next)
}

// Returns false, and changes nothing, if it can't be played.
pub fn open_made(design: Design) -> Bool {
  switch_to(design.level() else return false)
  your_skies.add(@level)
  true
}

// The same for a sky that came by a link, which goes by the kept game as a visit does.
pub fn open_linked(design: Design) -> Bool {
  begin(visit.carrying_on(kept_game.value, design.level() else return false))
  kept_game.keep(@session)
  your_skies.add(@level)
  true
}

// A game that's still going on in this sky carries on, and becomes the one that's kept.
fn switch_to(next: Level) {
  proved require not next.is_made or next.has_true_par()

  if next != @level or @is_over { begin(visit.carrying_on(KeptGame.of(@session), next)) }
  kept_game.keep(@session)
}

fn begin(next: Session) {
  @session = next
  @chosen_layer = none
  cut_short()
}

// The choice starts at the top layer, and stops at either end.
pub fn choose_layer(step: Int) {
  layer = if @chosen_layer is some(current) { current + step } else { 0 }
  before = @chosen_layer
  @chosen_layer = layer.clamp(0, @game.sky.layers - 1)
  if @chosen_layer != before and not @is_dragging { put_back() }
}

// The first hint changes the game. If that weren't kept, a reload would take it back.
pub fn ask_for_hint() {
  was_hinted = @is_hinted
  @session.ask_for_hint()
  if @is_hinted and not was_hinted {
    // The earlier copy goes first, so that it can't come back without its hint if storage is full.
    kept_game.erase()
    kept_game.keep(@session)
  }
}

pub fn grab(layer: Size, pointer: Int, x: F64) {
  take_hold(Grip { layer, holder: :pointer(pointer), start_x: x })
}

// Holds a layer one cell over, for as long as an arrow key is down.
pub fn peek(move: Move) {
  shift = F64(move.direction.step)
  take_hold(Grip { layer: move.layer, holder: :arrow_key(move.direction), shift })
}

// Only one layer can be held at a time. A key gives way, but a drag ignores keys and other fingers.
fn take_hold(next: Grip) {
  if @is_dragging or @is_over { return }
  put_back()
  @grip = next
}

pub fn pull(pointer: Int, x: F64, cell_width: F64) {
  if edit @grip is some(held) and held.holder == :pointer(pointer) { held.pull_to(x, cell_width) }
}

pub fn let_go(pointer: Int) {
  held = @grip else return
  if held.holder != :pointer(pointer) { return }
  if held.move() is some(move) { slide(move, shift: held.shift) } else { put_back() }
}

pub fn put_back_if_held_by(holder: Holder) {
  if @grip?.holder == holder { put_back() }
}

// Lets go of the layer that's held, without making a move.
pub fn put_back() {
  held = @grip.take() else return
  ease_in(held.layer, held.shift)
}

// A button or a key that's let go while another window has the focus may never be reported.
task put_back_on_blur {
  loop {
    await Window.wait_for(["blur"])
    put_back()
  }
}

fn ease_in(layer: Size, from: F64) { @glide = Glide { layer, from, began: Clock.monotonic() } }

// Whatever was moving or held belonged to the sky as it used to be.
fn cut_short() {
  play_out.stop()
  sound.hush()
  @turn = none
  @glide = none
  @grip = none
}

action play_out(next: Turn) {
  restart if running

  @turn = next
  @turn_began = Clock.monotonic()
  sound.perform(tune_for(next, @game.outcome()))
  await sleep(duration_of(next.length()))
  @turn = none
}
