import ./design { Seed }
import ./helpers { find, pass, sound, sound_except }

fn rusty_at_hour(hour: Int) -> Game {
  var game = sound_except("Deck 1", Beam(9000, :rusty))
  pass(edit game, hour)
  game
}

// Every bridge has its first shower in hour 12. The whole job has wet primer in its fourth to sixth
// hours, and wet paint in its eighth and ninth.
test "the whole job's outlook depends on when the shower comes" {
  expect of_order(rusty_at_hour(3), 0, :all_coats) == :dry(12)
  expect of_order(rusty_at_hour(4), 0, :all_coats) == :washed_off(12, :paint)
  expect of_order(rusty_at_hour(9), 0, :all_coats) == :washed_off(12, :prime)
}

test "scraping is safe in any weather, and a refused order has no outlook" {
  expect of_order(rusty_at_hour(11), 0, :scrape) == :scraped(13)
  expect of_order(rusty_at_hour(0), 0, :paint) is none
}

test "bare steel can rust over while its crew waits for a shower to pass" {
  var game = sound_except("Deck 1", Beam(9000, :bare(13)))
  pass(edit game, 12)
  expect of_order(game, 0, :prime) == :rusted_over(13)
}

test "a replacement's outlook says whether trains can cross the gap" {
  expect of_order(sound(), find(sound(), "Brace 5a"), :replace) == :replaced(5, false)
  expect of_order(sound(), find(sound(), "Top 1"), :replace) == :replaced(5, true)
}

test "a crew on the whole job is free when the paint is on" {
  var game = rusty_at_hour(1)
  game.send(0, :all_coats)
  expect free_at(game, 0) == 8
}

test "the departures foretell what the signal does, up to the first that's held" (
  seed: Seed,
  hours: u8,
) {
  var game = Game(seed)
  pass(edit game, hours % 80)
  for coming in departures(game) {
    pass(edit game, coming.hour - game.hour)
    expect game.carried == coming.number and (game.line != :crossing) == coming.is_held()
    expect survey.load_percent(game.forces[coming.worst], game.strengths[coming.worst])
      == coming.percent
    if coming.is_held() { return }
  }
}
