import ./beam { Beam }
import ./crews { Crew }
import ./design { Seed }
import ./helpers { busy, find, listed_at, pass, rusty_at_hour, sound_except }
import ./outcomes { of_order }

test "a crew on the whole job is free when the paint is on" {
  var game = rusty_at_hour(1)
  game.send(0, :all_coats)
  expect free_at(game, 0) == 8
}

// Whether the crew is free, or has only now taken a coat from the list.
fn has_just_finished(game: Game, crew: Crew) -> Bool {
  at = game.place_of(crew) else return true
  game.beams[at].job is some(job) and job.is_from_list and job.hours_worked == 0
}

test "each crew is free just when the roster said, if that's before the closing" (
  seed: Seed,
  luck: u16,
) {
  start = busy(seed, luck, each(false, true))
  for crew in Crew.all {
    at = start.place_of(crew) else continue
    var game = copy start
    if free_at(start, at) is some(hour) {
      expect hour > game.hour
      while game.hour < hour {
        expect game.place_of(crew) == at
        game.advance()
        expect has_just_finished(game, crew) == (game.hour == hour)
      }
    } else {
      pass(edit game, 24)
      expect game.line == :closed and game.place_of(crew) == at
    }
  }
}

test "each row is dry just when it said, or not before the closing" (seed: Seed, luck: u16) {
  set_time_limit(120s)
  var game = busy(seed, luck, true), dried = Map<Int, Int>()
  (rows, foretold) = (copy game.list, dry_hours(game))
  while game.line != :closed {
    was_wet = rows.filter(at => game.beams[at].surface is :wet_paint(_))
    game.advance()
    for at in was_wet {
      if game.beams[at].surface is :painted(_) and game.line != :closed {
        _ = dried.get_or_insert(at, game.hour)
      }
    }
  }

  expect foretold == dried
}

test "paint that dries just as the bridge closes isn't dry before it" {
  (wet_hours, expected) = each<(u8, Int?)>((12, 12), (13, none))
  start = sound_except("Top 1", Beam(500, :rusty))
  var beams = copy start.beams
  beams[0] = Beam(10_000, :wet_paint(wet_hours))
  var game = Game.of(start.design, beams)
  game.add_to_list(0)
  expect dry_hours(game).get(0) == expected
}

test "an order's outlook and a crew's free hour stop at the one job, though the list goes on" {
  game = listed_at(0, ["Top 8"])
  at = find(game, "Top 8")
  expect free_at(game, at) == 2 and of_order(game, at, :scrape) == :scraped(2)

  var later = copy game
  pass(edit later, 2)
  expect free_at(later, at) == 3 and of_order(later, at, :prime) == :dry(6)
}
