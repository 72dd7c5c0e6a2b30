import ./beam { Beam }
import ./design { Seed }
import ./helpers { busy, find, pass, rusty_at_hour, sound, sound_except, take_turn }
import ./train_cards { departures }

// Every bridge has its first shower in hour 12. The whole job has wet primer in its fourth to sixth
// hours, and wet paint in its eighth and ninth.
test "the whole job's outlook depends on when the shower comes" {
  expect of_order(rusty_at_hour(3), 0, :all_coats) == :dry(12)
  expect of_order(rusty_at_hour(4), 0, :all_coats) == :paint_washed_off(12)
  expect of_order(rusty_at_hour(9), 0, :all_coats) == :primer_washed_off(12)
}

test "scraping is safe in any weather, and a refused order has no outlook" {
  expect of_order(rusty_at_hour(11), 0, :scrape) == :scraped(13)
  expect of_order(rusty_at_hour(0), 0, :paint) is none
}

test "bare steel can rust over while its crew waits for a shower to pass" {
  var game = sound_except("Deck 1", Beam(9000, :bare(13)))
  pass(edit game, 12)
  expect of_order(game, 0, :prime) == :rusted_in_shower(13)
}

// Random games seldom order a touch-up in the paint's last hours, so this tries them all.
test "a touch-up on the last of the paint turns out as its outlook said, in any weather" {
  (start, at) = (sound(), 0)
  exposure = u16(start.design.exposures[at])
  var kinds = Set<Outcome>()
  for hours_of_paint in u16(1)..=20 {
    var game = sound_except("Deck 1", Beam(9000, :painted(hours_of_paint * exposure)))
    while of_order(game, at, :touch_up) is some(outcome) {
      var ordered = copy game
      ordered.send(at, :touch_up)
      expect comes_true(ordered, at, outcome)
      kinds.add(outcome)
      game.advance()
    }
  }

  expect kinds.has(:touched_up(15))
    and kinds.has(:rusted_in_shower(13))
    and kinds.has(:rusted_during_work(1))
}

test "a replacement's outlook says whether trains can cross the gap" {
  expect of_order(sound(), find(sound(), "Brace 5a"), :replace) == :replaced_with_no_hold(5)
  expect of_order(sound(), find(sound(), "Top 1"), :replace) == :replaced_with_hold(5)
}

// Brace 5b holds the first train from hour 1, until it rusts through at hour 11.
fn held_by_slivers(hour: Int) -> Game {
  start = sound_except("Brace 4b", Beam(600, :rusty))
  var beams = copy start.beams
  beams[find(start, "Brace 5b")] = Beam(300, :rusty)
  var game = Game.of(start.design, beams)
  pass(edit game, hour)
  game
}

test "a held train may get across some hours after the beam is in" {
  game = held_by_slivers(1)
  expect of_order(game, find(game, "Post 1"), :replace)
    == :frees_train(hour: 6, crossing_hour: 11, holds_later_train: false)
}

test "a later train counts even if it's held only as the beam goes in" {
  game = held_by_slivers(9)
  expect of_order(game, find(game, "Brace 6b"), :replace)
    == :frees_train(hour: 14, crossing_hour: 11, holds_later_train: true)
}

fn next_crossing(take game: Game) -> Int? {
  while game.line != :crossing {
    if game.line == :closed { return none }
    game.advance()
  }

  game.hour
}

// Whether the beam is as foretold at the stated hour, and wasn't an hour before.
fn comes_true(take game: Game, at: Int, outcome: Outcome) -> Bool {
  end = match outcome {
    :primer_washed_off(hour) | :paint_washed_off(hour) => hour + 1
    :scraped(hour) | :dry(hour) | :touched_up(hour) | :too_late(hour) => hour
    :rusted_in_shower(hour) | :rusted_during_work(hour) => hour
    :replaced_with_no_hold(hour) | :replaced_with_hold(hour) => hour
    :frees_train(hour, _, _) | :still_held(hour, _) => hour
  }

  (train, is_in_hold, crossing) = (game.carried, game.line is :held(_), next_crossing(copy game))
  var before = game.beams[at], held = Set<Int>()
  while game.hour < end and game.line != :closed {
    before = game.beams[at]
    game.advance()
    if game.line is :held(_) { held.add(game.carried) }
  }

  (was, now) = (before.surface, game.beams[at].surface)
  if game.hour != end or (game.line == :closed) != (outcome is :too_late(_)) { return false }

  is_just_in = before.is_cut_out() and game.beams[at].steel == 10_000
  has_rained = game.weather(hours_ahead: -1) == :shower
  match outcome {
    :too_late(_) => before.has_order() or was.is_wet()
    :replaced_with_no_hold(_) => is_just_in and not is_in_hold and held.is_empty()
    :replaced_with_hold(_) => is_just_in and not is_in_hold and not held.is_empty()
    :frees_train(_, hour, holds_later_train) => is_just_in
      and is_in_hold
      and crossing == hour
      and held.any(number => number > train) == holds_later_train
    :still_held(_, worst) =>
      is_just_in and is_in_hold and crossing is none and departures(game)[0].worst == worst
    :scraped(_) => was.coats() == 0 and now is :bare(_)
    :dry(_) => was.is_wet() and not now.is_wet() and now.coats() == was.coats()
    :primer_washed_off(_) => was is :wet_primer(_) and now.coats() < was.coats()
    :paint_washed_off(_) => was is :wet_paint(_) and now.coats() < was.coats()
    :rusted_in_shower(_) => was != :rusty and now == :rusty and has_rained
    :touched_up(_) =>
      before.has_order() and now == :painted(3000) and not game.beams[at].has_order()
    :rusted_during_work(_) =>
      before.has_order() and was is :painted(_) and now == :rusty and not has_rained
  }
}

test "every order turns out as its outlook said" (seed: Seed, luck: u16, place: u8) {
  (start, at) = (busy(seed, luck, each(false, true)), Int(place % 6) * 5)
  for order in Order.all {
    outcome = of_order(start, at, order) else continue
    var game = copy start
    game.send(at, order)
    expect comes_true(game, at, outcome)
  }
}

test "while a train is held, every replacement turns out as its outlook said" (
  seed: Seed,
  luck: u16,
  waited: u8,
) {
  set_time_limit(120s)
  var start = busy(seed, luck, each(false, true))
  while start.line is not :held(_) | :closed { start.advance() }
  if not start.list.is_empty() {
    for at in start.overloaded() { _ = take_turn(edit start, :make(at, :add_to_list)) }
  }

  pass(edit start, waited % 12)
  for at in start.overloaded() + start.positions().filter(other => other % 8 == luck % 8) {
    outcome = of_order(start, at, :replace) else continue
    var game = copy start
    game.send(at, :replace)
    expect comes_true(game, at, outcome)
  }
}
