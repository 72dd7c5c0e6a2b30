// The coming trains, and what each will do to the bridge if no more moves are made.
import ./beam { Beam }
import ./game { Game, forces_of, hours_between_trains, run_until, strengths_of }
import ./outlook { release_hour }
import ./outlook_promises { is_overload }
import ./survey
import ./trains { Train }
import ./work_list

// A coming train, and the beam that it will work hardest. `hour` is the earliest that it can cross.
pub data Departure { key number: Int, train: Train, hour: Int, worst: Int, percent: Int }

pub fn Departure.is_held(self) -> Bool { @percent > 100 }

// A hold puts back the trains behind it. If it has no end yet, they're timed as if it ended at
// once.
pub fn departures(game: Game) -> List<Departure> {
  // The closing notice names the first card's train and beam.
  claim if game.line == :closed { result.first() is some(last) and is_overload(game, last) }

  var found = List<Departure>()
  var hour = if game.line is :due(due_hour) { due_hour } else { game.hour }
  for place in 0..survey.trains_ahead {
    coming = departure(game, game.carried + place, hour)
    if coming.is_held() {
      var held = copy game
      run_until(edit held, hour)
      hour = release_hour(held) else hour
    }

    hour += hours_between_trains + 1
    found.push(coming)
  }

  found
}

// The card of the train with this number, if it were to cross at this hour.
pub fn departure(game: Game, number: Int, hour: Int) -> Departure {
  claim if game.line == :closed and number == game.carried and hour == game.hour {
    is_overload(game, result)
  }

  strengths = strengths_of(game.design, beams_at_hour(game, hour))
  prove if hour == game.hour { strengths == game.strengths }
  forces = forces_of(game.design, strengths, number)
  prove if hour == game.hour and number == game.carried { forces == game.forces }

  train = trains.numbered(game.design.seed, number)
  var found = Departure { number, train, hour, worst: 0, percent: 0 }
  for at, force in forces {
    invariant (found.percent > 100) == any done in 0..at { forces[done] > strengths[done] }
    invariant if found.percent > 100 {
      0 <= found.worst < at and forces[found.worst] > strengths[found.worst]
    }

    percent = survey.load_percent(force, strengths[at])
    if percent > found.percent { (found.worst, found.percent) = (at, percent) }
  }

  found
}

// Unlike the game itself, this goes on past the closing, for the trains that are behind a hold.
fn beams_at_hour(game: Game, hour: Int) -> List<Beam> {
  var beams = game.beams, list = game.list
  for now in game.hour..hour {
    work_list.pass_hour(edit beams, edit list, game.design, now)
    work_list.hand_out(edit beams, list, game.design.seed, now + 1)
  }

  beams
}
