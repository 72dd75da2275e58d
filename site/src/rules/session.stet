// The level that's open, the game in hand and the hint that's showing. They're one value, so that
// no handler can change one of them and leave the others behind.
import ./chart { read_sky }
import ./column { Drop }
import ./game { Game }
import ./hint { Hint }
import ./level { Level }
import ./proofs/routes { counts_every_route, more_is_enough }
import ./searches { hint_after }
import ./sky { Move, has_rained }

pub type Session {
  pub readonly level: Level,
  pub readonly game: Game,
  pub readonly hint: Hint? = none,
  // Whether a hint has been shown in this game, even one that has gone since.
  pub readonly is_hinted: Bool = false,
  start: Game,
}
  // The game in hand is its level's start with its moves played, and none of them was refused.
  claim read_sky(@level.chart) == @start.sky and @start.moves.is_empty()
  claim @game.position() == @start.position().after_all(@game.moves)
  claim @start.position().allows_all(@game.moves)
  // Whatever link or saved text a made level came from, it can be won in its par and in no fewer.
  claim if @level.is_made { @start.position().takes(@level.par) }
  // A hint is never out of date.
  claim if @hint is some(hint) { hint.is_true(@start.position(), @game.moves) }
  // No hint is ever showing in a game that isn't hinted.
  claim @hint is none or @is_hinted

pub fn Session.new(take level: Level) -> Session {
  proved require not level.is_made or level.has_true_par()
  claim result.level == level and result.game.moves.is_empty() and result.hint is none
  claim not result.is_hinted

  start = level.start()
  Session { level, game: start, start }
}

// The session that these moves lead to. Returns none if they've won, or if any is refused.
pub fn Session.resumed(take level: Level, moves: [Move], is_hinted: Bool) -> Session? {
  proved require not level.is_made or level.has_true_par()
  claim (result is not none) == level.can_resume(moves)
  claim if result is some(session) {
    session.level == level
      and session.game.moves == moves
      and session.is_hinted == is_hinted
      and session.hint is none
  }

  start = level.start()
  game = start.after_all(moves)
  if game.moves.size < moves.size or game.outcome() == :watered { return none }
  Session { level, game, is_hinted, start }
}

// Returns each column's drops, or none if the move is refused.
pub fn Session.play(edit self, move: Move) -> List<List<Drop>>? {
  claim @level == old @level and @is_hinted == old @is_hinted
  claim (result is not none) == (old @game).position().allows(move)
  claim if result is some(showers) {
    every x, before in (old @game.sky).slid(move).columns {
      has_rained(before, showers[x], @game.sky.columns[x])
    }
  }

  claim if result is none {
    identical(self, old self)
  } else {
    @game.moves == old @game.moves + [move] and @hint is none
  }

  showers = try @game.play(move)
  @hint = none
  showers
}

// Returns the move that was taken back, or none if there wasn't one.
pub fn Session.undo(edit self) -> Move? {
  claim @level == old @level and result == (old @game.moves).last()
  claim @is_hinted == old @is_hinted
  claim if result is some(move) {
    @game.moves + [move] == old @game.moves and @hint is none
  } else {
    identical(self, old self)
  }

  move = try @game.moves.last()
  @game = @start.after_all(@game.moves[..@game.moves.size - 1])
  @hint = none
  move
}

pub fn Session.restart(edit self) {
  claim @level == old @level and @game.moves.is_empty() and @hint is none and not @is_hinted

  @game = @start
  @hint = none
  @is_hinted = false
}

pub fn Session.ask_for_hint(edit self) {
  claim @level == old @level and @game == old @game
  claim if @game.position().is_open() and not @start.position().is_hopeless() { @hint is not none }
  claim @is_hinted == (old @is_hinted or @hint is not none)
  claim if not @game.position().is_open() { identical(self, old self) }

  if @game.outcome() != :playing { return }
  @hint = hint_after(@start.sky.columns, @game.moves)
  if @hint is not none { @is_hinted = true }
}

// What a win in this game is saved as. With a hint, it counts as at least one move over par.
pub fn Session.score(self) -> Int {
  if @is_hinted { max(@game.moves.size, @level.par + 1) } else { @game.moves.size }
}

// What this game earns, if it has been won.
pub fn Session.stars(self) -> Int {
  spec moves = @game.moves.size
  claim (result == 3) == (moves <= @level.par and not @is_hinted)
  claim (result == 2) == (moves == @level.par + 1 or (moves <= @level.par and @is_hinted))
  claim (result == 1) == (moves > @level.par + 1)

  @level.stars_for(@score())
}

// So the page never says "it can't be done in fewer" of a level that a player could win sooner.
pub proof fn par_is_never_beaten(session: Session) {
  require session.level.has_true_par() and session.game.position().is_won()
  claim session.game.moves.size >= session.level.par

  counts_every_route(session.start.position(), session.game.moves)
  if session.game.moves.size < session.level.par {
    more_is_enough(session.start.position(), session.game.moves.size, session.level.par - 1)
  }
}
