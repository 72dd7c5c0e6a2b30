// How an order will turn out if no more moves are made. It's found by playing a copy of the game.
import ./beam { replacement_hours }
import ./crews { Order }
import ./game { Game }
import ./outlook { release_hour }
import ./outlook_promises { crosses_at, has_fresh_paint_at, played }
import ./surface { Coat }
import ./train_cards { departure }

// How a job turns out, and at what hour. While a train is held, a replacement that's in before the
// closing gives `frees_train` or `still_held`. Work that's lost to rust is `rusted_over` if rain
// has stopped it, and a touch-up can also be `worn_through` while its crew is working.
pub type Outcome =
  | scraped(hour: Int)
  | dry(hour: Int)
  | touched_up(hour: Int)
  | washed_off(hour: Int, coat: Coat)
  | rusted_over(hour: Int)
  | worn_through(hour: Int)
  | replaced(hour: Int, holds_train: Bool)
  | frees_train(hour: Int, crossing_hour: Int, holds_later_train: Bool)
  | still_held(hour: Int, worst: Int)
  | too_late(closing_hour: Int)

pub fn Outcome.is_setback(self) -> Bool {
  self is :washed_off(_, _)
    | :rusted_over(_)
    | :worn_through(_)
    | :replaced(_, true)
    | :still_held(_, _)
    | :too_late(_)
}

// It's none if the order would be refused.
pub fn of_order(game: Game, at: Int, order: Order) -> Outcome? {
  var trial = copy game
  trial.send(at, order) catch _ { return none }
  if order == :replace { of_replacing(trial) } else { of_painting(trial, at) }
}

fn of_replacing(start: Game) -> Outcome {
  // A train that's promised a crossing is on the bridge at that hour.
  claim if result is :frees_train(_, hour, _) { crosses_at(start, hour) }

  var game = copy start, has_new_hold = false
  for _ in 0..replacement_hours {
    game.advance()
    if game.line == :closed { return :too_late(game.hour) }
    if game.line == :held(game.hour) { has_new_hold = true }
  }

  if start.line is not :held(_) { return :replaced(game.hour, has_new_hold) }

  match release_hour(start) {
    some(crossing_hour) => :frees_train(game.hour, crossing_hour, has_new_hold)
    none => :still_held(game.hour, departure(game, game.carried, game.hour).worst)
  }
}

fn of_painting(start: Game, at: Int) -> Outcome {
  // A beam that's promised a touch-up has all of its paint at that hour, on an open bridge.
  claim if result is :touched_up(hour) { has_fresh_paint_at(start, at, hour) }

  var game = copy start
  loop {
    invariant game.hour >= start.hour and identical(game, played(start, game.hour - start.hour))

    (before, activity) = (game.beams[at], game.activity(at))
    game.advance()
    if game.line == :closed { return :too_late(game.hour) }

    (after, hour) = (game.beams[at], game.hour)
    if after.surface.coats() < before.surface.coats() {
      return match before.surface {
        :wet_primer(_) => :washed_off(hour - 1, :prime)
        :wet_paint(_) => :washed_off(hour - 1, :paint)
        _ if activity == :touching_up => :worn_through(hour)
        else => :rusted_over(hour)
      }
    }

    if not after.has_order() and not after.surface.is_wet() {
      if activity == :touching_up { return :touched_up(hour) }
      return if after.surface is :bare(_) { :scraped(hour) } else { :dry(hour) }
    }
  }
}
