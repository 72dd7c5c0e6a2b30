// A game together with its journal, so that neither is changed without the other.
import ./design { Seed }
import ./game { Game }
import ./journal { Entry, Journal }
import ./moves { Move }

// `at_last_move` is the game as the latest move left it, or as it was begun or loaded.
pub type Playthrough {
  pub readonly game: Game,
  pub readonly journal: Journal,
  pub readonly at_last_move: Game,
}

pub fn Playthrough.new(seed: Seed, id: Text? = none) -> Playthrough {
  game = Game(seed)
  Playthrough { game, journal: Journal { seed, id }, at_last_move: game }
}

// It's none if the journal can't be played.
pub fn Playthrough.of(journal: Journal) -> Playthrough? {
  game = try journal.replay()
  Playthrough { game, journal, at_last_move: game }
}

// Fails if the game refuses the move.
pub fn Playthrough.make_move(edit self, at: Int, move: Move) {
  claim if fails { identical(self, old self) }

  move.apply(edit @game, at)
  @journal.entries.push(Entry(@game.hour, at, move))
  @journal.hour = @game.hour
  @at_last_move = copy @game
}

pub fn Playthrough.advance(edit self) {
  @game.advance()
  @journal.hour = @game.hour
}
