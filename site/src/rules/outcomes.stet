// How an order will turn out if no more moves are made. It's found by playing a copy of the game.
import ./beam { replacement_hours }
import ./crews { Order }
import ./game { Game }
import ./lost_coats
import ./outlook { release_hour }
import ./outlook_promises { crosses_at, has_fresh_paint_at, played }
import ./train_cards { departure }

// How a job turns out, and at what hour.
pub type Outcome =
  | scraped(hour: Int)
  | dry(hour: Int)
  | touched_up(hour: Int)
  | primer_washed_off(shower_hour: Int)
  | paint_washed_off(shower_hour: Int)
  | rusted_in_shower(hour: Int)
  | rusted_during_work(hour: Int)
  // A replacement that's ordered while no train is held.
  | replaced_with_no_hold(hour: Int)
  | replaced_with_hold(hour: Int)
  // One that's ordered during a hold.
  | frees_train(hour: Int, crossing_hour: Int, holds_later_train: Bool)
  | still_held(hour: Int, worst: Int)
  // Any job that the bridge won't stay open for.
  | too_late(closing_hour: Int)

pub fn Outcome.is_setback(self) -> Bool {
  self is :primer_washed_off(_)
    | :paint_washed_off(_)
    | :rusted_in_shower(_)
    | :rusted_during_work(_)
    | :replaced_with_hold(_)
    | :still_held(_, _)
    | :too_late(_)
}

// It's none if the order would be refused.
pub fn of_order(game: Game, at: Int, order: Order) -> Outcome? {
  var trial = copy game
  trial.send(at, order) catch _ { return none }
  if order == :replace { of_replacing(trial) } else { of_painting(trial, at) }
}

fn of_replacing(start: Game) -> Outcome {
  // A train that's promised a crossing is on the bridge at that hour.
  claim if result is :frees_train(_, hour, _) { crosses_at(start, hour) }

  var game = copy start, has_new_hold = false
  for _ in 0..replacement_hours {
    game.advance()
    if game.line == :closed { return :too_late(game.hour) }
    if game.line == :held(game.hour) { has_new_hold = true }
  }

  if start.line is not :held(_) {
    return if has_new_hold {
      :replaced_with_hold(game.hour)
    } else {
      :replaced_with_no_hold(game.hour)
    }
  }

  match release_hour(start) {
    some(crossing_hour) => :frees_train(game.hour, crossing_hour, has_new_hold)
    none => :still_held(game.hour, departure(game, game.carried, game.hour).worst)
  }
}

fn of_painting(start: Game, at: Int) -> Outcome {
  // A beam that's promised a touch-up has all of its paint at that hour, on an open bridge.
  claim if result is :touched_up(hour) { has_fresh_paint_at(start, at, hour) }

  var game = copy start
  loop {
    invariant game.hour >= start.hour and identical(game, played(start, game.hour - start.hour))

    (before, activity) = (game.beams[at], game.activity(at))
    game.advance()
    if game.line == :closed { return :too_late(game.hour) }

    (after, hour) = (game.beams[at], game.hour)
    match lost_coats.in_hour(before, after) {
      some(:primer_washed_off) => return :primer_washed_off(hour - 1)
      some(:paint_washed_off) => return :paint_washed_off(hour - 1)
      some(_) if activity == :sheltering => return :rusted_in_shower(hour)
      some(_) => return :rusted_during_work(hour)
      none => {}
    }

    if not after.has_order() and not after.surface.is_wet() {
      if activity == :touching_up { return :touched_up(hour) }
      return if after.surface is :bare(_) { :scraped(hour) } else { :dry(hour) }
    }
  }
}
