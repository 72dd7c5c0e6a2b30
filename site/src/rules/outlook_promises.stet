// What it takes for a forecast to come true. Only claims use this file.
import ./game { Game }
import ./train_cards { Departure }

// Whether the card has the train that's next, and a beam that it would overload now.
pub spec fn is_overload(game: Game, card: Departure) -> Bool {
  card.train == game.train()
    and 0 <= card.worst < game.beams.size
    and game.forces[card.worst] > game.strengths[card.worst]
}

// The claims need this, since they can't call a method that edits.
fn hour_later(take game: Game) -> Game {
  game.advance()
  game
}

pub spec fn played(game: Game, hours: Int) -> Game {
  if hours <= 0 { game } else { hour_later(played(game, hours - 1)) }
}

// Whether the train that's next will be on the bridge at this hour.
pub spec fn crosses_at(game: Game, hour: Int) -> Bool {
  later = played(game, hour - game.hour)
  later.hour == hour and later.line == :crossing and later.carried == game.carried
}

pub spec fn has_fresh_paint_at(game: Game, at: Int, hour: Int) -> Bool {
  later = played(game, hour - game.hour)
  later.hour == hour and later.line != :closed and later.beams.get(at)?.surface == :painted(3000)
}
