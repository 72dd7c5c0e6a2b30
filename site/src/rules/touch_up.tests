// Touch-ups in whole games. Hour 0 is 06:00.
import random
import ./design { Seed }
import ./game { Game }
import ./helpers { Turn, draw_turn, find, pass, take_turn }
import ./weather { Weather }

// A slow model of a touch-up, which follows README.md's words and uses none of beam.stet. `paint`
// is how much more spray the paint can take.
data TouchUp { paint: Int, hours_to_go: Int = 3 }

fn TouchUp.after_hour(self, exposure: Int, sky: Weather) -> TouchUp {
  hours_to_go = if sky == :shower { @hours_to_go } else { @hours_to_go - 1 }
  paint = if hours_to_go == 0 { 3000 } else { max(0, @paint - exposure * sky.spray) }
  TouchUp { paint, hours_to_go }
}

fn dry_paint(game: Game, at: Int) -> Int {
  if game.beams[at].surface is :painted(life) { life } else { 0 }
}

fn touched(game: Game) -> List<Int> {
  game.positions().filter(at => game.beams[at].job?.order == :touch_up)
}

test "touch-ups go just as the model's do, whatever else is ordered" (seed: Seed, luck: u16) {
  set_time_limit(120s)
  var game = Game(seed), rng = random.new(luck), model = Map<Int, TouchUp>()
  while game.line != :closed {
    // The most worn paint is the likeliest to give out under its crew.
    worn = game.positions().filter(at => dry_paint(game, at) > 0).min_by(at => dry_paint(game, at))
    turn: Turn = if rng.below(6) == 0 and worn is some(at) {
      :make(at, :send(:touch_up))
    } else {
      draw_turn(game, edit rng)
    }

    before = copy game
    if not take_turn(edit game, turn) { continue }
    match turn {
      :make(place, :send(:touch_up)) => {
        expect dry_paint(game, place) > 0
        model[place] = TouchUp { paint: dry_paint(game, place) }
      }
      :make(place, :recall) => model.retain((at, _) => at != place)
      :wait => for at in model.keys() {
        job = model[at].after_hour(game.design.exposures[at], before.weather())
        expect dry_paint(game, at) == job.paint and game.beams[at].steel == before.beams[at].steel
        expect game.list.has(at) == before.list.has(at)
        if job.hours_to_go > 0 and job.paint > 0 {
          model[at] = job
        } else {
          _ = model.swap_remove(at)
        }
      }
      else => {}
    }

    expect touched(game) == model.keys().sorted()
  }
}

test "paint that's touched up at the start lasts until day 4, 10:00, and not day 1, 19:00" {
  (is_touched_up, end) = each((true, 76), (false, 13))
  var game = Game(1892)
  at = find(game, "Deck 4")
  if is_touched_up { game.send(at, :touch_up) }
  pass(edit game, end - 1)
  expect game.beams[at].surface is :painted(_)
  game.advance()
  expect game.beams[at].surface == :rusty
}

// Hour 87 is day 4, 21:00.
test "a listed beam that's touched up waits for its fresh paint to wear through" {
  var game = Game(1892)
  at = find(game, "Brace 8a")
  game.add_to_list(at)
  game.send(at, :touch_up)
  pass(edit game, 3)
  while game.hour < 87 {
    expect game.list == [at] and game.beams[at].job is none
    game.advance()
  }

  expect game.place_of(:morag) == at and game.activity(at) == :scraping
}

// Brace 8a's paint is gone at hour 10.
test "a crew whose touch-up wears through goes on to scrape the beam, if it's listed" {
  var game = Game(1892)
  at = find(game, "Brace 8a")
  game.add_to_list(at)
  pass(edit game, 8)
  game.send(at, :touch_up)
  pass(edit game, 2)
  expect game.place_of(:morag) == at and game.beams[at].has_list_work()
  expect game.activity(at) == :scraping and game.beams[at].job?.hours_worked == 0
}
