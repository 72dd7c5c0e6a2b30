// When a crew will be free, a row dry or a held train away, if no more moves are made. Each is
// found by playing a copy of the game.
import ./game { Game }
import ./outlook_promises { crosses_at, played }

// The hour at which the crew on a beam will have finished its job, though it may go straight on to
// list work. It's none if the bridge will close first.
pub fn free_at(take game: Game, at: Int) -> Int? {
  job = copy game.beams[at].job else return game.hour

  // A job is never followed at once by the same order from the list, since that coat is done.
  while game.beams[at].job is some(now) and now.order == job.order {
    if game.line == :closed { return none }
    game.advance()
  }

  game.hour
}

// The hour at which each listed beam's paint will be dry, for those that it will before the
// closing.
pub fn dry_hours(take game: Game) -> Map<Int, Int> {
  var found = Map<Int, Int>()
  while not game.list.is_empty() {
    listed = copy game.list
    game.advance()
    if game.line == :closed { break }

    for at in listed {
      if not game.list.has(at) { found[at] = game.hour }
    }
  }

  found
}

// The hour at which a held train will get away. It's none if the bridge will close first.
pub fn release_hour(start: Game) -> Int? {
  claim if start.line is :held(_) and result is some(hour) { crosses_at(start, hour) }

  var game = copy start
  while game.line is :held(_) {
    invariant game.hour >= start.hour and identical(game, played(start, game.hour - start.hour))
    invariant game.carried == start.carried and (game.line is not :due(_) or start.line is :due(_))

    game.advance()
  }

  if game.line == :closed { none } else { game.hour }
}
