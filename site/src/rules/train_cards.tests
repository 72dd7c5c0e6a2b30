import ./design { Seed }
import ./helpers { busy, pass }

test "the departures foretell what the signal does, up to the first that's held" (
  seed: Seed,
  hours: u8,
) {
  var game = Game(seed)
  pass(edit game, hours % 80)
  for coming in departures(game) {
    pass(edit game, coming.hour - game.hour)
    expect game.carried == coming.number and (game.line != :crossing) == coming.is_held()
    expect survey.load_percent(game.forces[coming.worst], game.strengths[coming.worst])
      == coming.percent
    if coming.is_held() { return }
  }
}

test "the departures allow for work and for holds" (seed: Seed, luck: u16) {
  var game = busy(seed, luck, each(false, true))
  for coming in departures(game) {
    pass(edit game, coming.hour - game.hour)
    expect game.hour == coming.hour and game.line is not :due(_)
    expect game.carried == coming.number and (game.line != :crossing) == coming.is_held()
    expect survey.load_percent(game.forces[coming.worst], game.strengths[coming.worst])
      == coming.percent

    while game.line is :held(_) { game.advance() }
    if game.line == :closed { return }
  }
}
