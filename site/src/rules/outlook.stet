// What will happen if no more orders are given, and the work list isn't changed. It's found by
// running the rules themselves forward.
import ./beam { Beam, replacement_hours }
import ./crews { Order }
import ./game { Game, forces_of, hours_between_trains, run_until, strengths_of }
import ./surface { Coat }
import ./survey
import ./trains { Train }
import ./work_list

// A coming train, and the beam that it will work hardest. `hour` is the earliest that it can cross.
pub data Departure { key number: Int, train: Train, hour: Int, worst: Int, percent: Int }

pub fn Departure.is_held(self) -> Bool { @percent > 100 }

// A hold puts back the trains behind it. If it has no end yet, they're timed as if it ended at
// once.
pub fn departures(game: Game) -> List<Departure> {
  // The closing notice names the first card's train and beam.
  claim if game.line == :closed { result.first() is some(last) and is_overload(game, last) }

  var found = List<Departure>()
  var hour = if game.line is :due(due_hour) { due_hour } else { game.hour }
  for place in 0..survey.trains_ahead {
    coming = departure(game, game.carried + place, hour)
    if coming.is_held() {
      var held = copy game
      run_until(edit held, hour)
      hour = release_hour(held) else hour
    }

    hour += hours_between_trains + 1
    found.push(coming)
  }

  found
}

fn departure(game: Game, number: Int, hour: Int) -> Departure {
  claim if game.line == :closed and number == game.carried and hour == game.hour {
    is_overload(game, result)
  }

  strengths = strengths_of(game.design, beams_at_hour(game, hour))
  prove if hour == game.hour { strengths == game.strengths }
  forces = forces_of(game.design, strengths, number)
  prove if hour == game.hour and number == game.carried { forces == game.forces }

  train = trains.numbered(game.design.seed, number)
  var found = Departure { number, train, hour, worst: 0, percent: 0 }
  for at, force in forces {
    invariant (found.percent > 100) == any done in 0..at { forces[done] > strengths[done] }
    invariant if found.percent > 100 {
      0 <= found.worst < at and forces[found.worst] > strengths[found.worst]
    }

    percent = survey.load_percent(force, strengths[at])
    if percent > found.percent { (found.worst, found.percent) = (at, percent) }
  }

  found
}

// Unlike the game itself, this goes on past the closing, for the trains that are behind a hold.
fn beams_at_hour(game: Game, hour: Int) -> List<Beam> {
  var beams = game.beams, list = game.list
  for now in game.hour..hour {
    work_list.pass_hour(edit beams, edit list, game.design, now)
    work_list.hand_out(edit beams, list, game.design.seed, now + 1)
  }

  beams
}

// How a job turns out, and at what hour. While a train is held, a replacement that's in before the
// closing gives `frees_train` or `still_held`. Work that's lost to rust is `rusted_over` if rain
// has stopped it, and a touch-up can also be `worn_through` while its crew is working.
pub type Outcome =
  | scraped(hour: Int)
  | dry(hour: Int)
  | touched_up(hour: Int)
  | washed_off(hour: Int, coat: Coat)
  | rusted_over(hour: Int)
  | worn_through(hour: Int)
  | replaced(hour: Int, holds_train: Bool)
  | frees_train(hour: Int, crossing_hour: Int, holds_later_train: Bool)
  | still_held(hour: Int, worst: Int)
  | too_late(closing_hour: Int)

pub fn Outcome.is_setback(self) -> Bool {
  self is :washed_off(_, _)
    | :rusted_over(_)
    | :worn_through(_)
    | :replaced(_, true)
    | :still_held(_, _)
    | :too_late(_)
}

// It's none if the order would be refused.
pub fn of_order(game: Game, at: Int, order: Order) -> Outcome? {
  var trial = copy game
  trial.send(at, order) catch _ { return none }
  if order == :replace { of_replacing(trial) } else { of_painting(trial, at) }
}

fn of_replacing(start: Game) -> Outcome {
  // A train that's promised a crossing is on the bridge at that hour.
  claim if result is :frees_train(_, hour, _) { crosses_at(start, hour) }

  var game = copy start, has_new_hold = false
  for _ in 0..replacement_hours {
    game.advance()
    if game.line == :closed { return :too_late(game.hour) }
    if game.line == :held(game.hour) { has_new_hold = true }
  }

  if start.line is not :held(_) { return :replaced(game.hour, has_new_hold) }

  match release_hour(start) {
    some(crossing_hour) => :frees_train(game.hour, crossing_hour, has_new_hold)
    none => :still_held(game.hour, departure(game, game.carried, game.hour).worst)
  }
}

fn of_painting(start: Game, at: Int) -> Outcome {
  // A beam that's promised a touch-up has all of its paint at that hour, on an open bridge.
  claim if result is :touched_up(hour) { has_fresh_paint_at(start, at, hour) }

  var game = copy start
  loop {
    invariant game.hour >= start.hour and identical(game, played(start, game.hour - start.hour))

    (before, activity) = (game.beams[at], game.activity(at))
    game.advance()
    if game.line == :closed { return :too_late(game.hour) }

    (after, hour) = (game.beams[at], game.hour)
    if after.surface.coats() < before.surface.coats() {
      return match before.surface {
        :wet_primer(_) => :washed_off(hour - 1, :prime)
        :wet_paint(_) => :washed_off(hour - 1, :paint)
        _ if activity == :touching_up => :worn_through(hour)
        else => :rusted_over(hour)
      }
    }

    if not after.has_order() and not after.surface.is_wet() {
      if activity == :touching_up { return :touched_up(hour) }
      return if after.surface is :bare(_) { :scraped(hour) } else { :dry(hour) }
    }
  }
}

// The hour at which the crew on a beam will have finished its job, though it may go straight on to
// list work. It's none if the bridge will close first.
pub fn free_at(take game: Game, at: Int) -> Int? {
  job = copy game.beams[at].job else return game.hour

  // A job is never followed at once by the same order from the list, since that coat is done.
  while game.beams[at].job is some(now) and now.order == job.order {
    if game.line == :closed { return none }
    game.advance()
  }

  game.hour
}

// The hour at which each listed beam's paint will be dry, for those that it will before the
// closing.
pub fn dry_hours(take game: Game) -> Map<Int, Int> {
  var found = Map<Int, Int>()
  while not game.list.is_empty() {
    listed = copy game.list
    game.advance()
    if game.line == :closed { break }

    for at in listed {
      if not game.list.has(at) { found[at] = game.hour }
    }
  }

  found
}

// The hour at which a held train will get away. It's none if the bridge will close first.
pub fn release_hour(start: Game) -> Int? {
  claim if start.line is :held(_) and result is some(hour) { crosses_at(start, hour) }

  var game = copy start
  while game.line is :held(_) {
    invariant game.hour >= start.hour and identical(game, played(start, game.hour - start.hour))
    invariant game.carried == start.carried and (game.line is not :due(_) or start.line is :due(_))

    game.advance()
  }

  if game.line == :closed { none } else { game.hour }
}

// Whether the card has the train that's next, and a beam that it would overload now.
spec fn is_overload(game: Game, card: Departure) -> Bool {
  card.train == game.train()
    and 0 <= card.worst < game.beams.size
    and game.forces[card.worst] > game.strengths[card.worst]
}

// The claims need this, since they can't call a method that edits.
fn hour_later(take game: Game) -> Game {
  game.advance()
  game
}

spec fn played(game: Game, hours: Int) -> Game {
  if hours <= 0 { game } else { hour_later(played(game, hours - 1)) }
}

// Whether the train that's next will be on the bridge at this hour.
spec fn crosses_at(game: Game, hour: Int) -> Bool {
  later = played(game, hour - game.hour)
  later.hour == hour and later.line == :crossing and later.carried == game.carried
}

spec fn has_fresh_paint_at(game: Game, at: Int, hour: Int) -> Bool {
  later = played(game, hour - game.hour)
  later.hour == hour and later.line != :closed and later.beams.get(at)?.surface == :painted(3000)
}
