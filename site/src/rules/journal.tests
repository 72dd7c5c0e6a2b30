import json
import random
import ./helpers { draw_turn, pass }
import ./playthrough { Playthrough }

// This calls the game's own methods, so that a slip in `Move.apply` can't change both sides.
test "a journal gives back the game that was played directly" (
  seed: Seed,
  moves: List<(u8, u8, Move)>,
) {
  var game = Game(seed), entries = List<Entry>()
  for (hours, place, move) in moves {
    pass(edit game, hours % 4)
    at = Int(place % 6)
    match move {
      :send(order) => game.send(at, order) catch _ { continue }
      :recall => game.recall(at)
      :add_to_list => game.add_to_list(at) catch _ { continue }
      :remove_from_list => game.remove_from_list(at) catch _ { continue }
      :move_in_list(row) => game.move_in_list(at, row) catch _ { continue }
    }

    entries.push(Entry(game.hour, at, move))
  }

  expect Journal { seed, hour: game.hour, entries }.replay() == game
}

test "a game with a work list comes back from its saved text" (seed: Seed, luck: u16) {
  var play = Playthrough(seed), rng = random.new(luck)
  for _ in 0..100 {
    match draw_turn(play.game, edit rng) {
      :make(at, move) => play.make_move(at, move) catch _ { continue }
      :wait => play.advance()
    }
  }

  expect json.decode<Journal>(json.encode(play.journal)).replay() == play.game
}

test "a save from before the work list reads and is written as it was" {
  text = `{"seed":1892,"hour":3,"entries":[{"hour":0,"at":2,"order":"replace"},{"hour":0,"at":2}]}`
  journal = json.decode<Journal>(text)
  expect journal.replay() == Journal { seed: 1892, hour: 3 }.replay()
  expect json.encode(journal) == text
}

test "a journal whose list couldn't have been changed that way is refused" {
  added = Entry(0, 2, :add_to_list)
  misfit = each(
    added,
    Entry(0, 46, :add_to_list),
    Entry(0, 3, :remove_from_list),
    Entry(0, 2, :move_in_list(1)),
    Entry(0, 2, :move_in_list(-1)),
  )
  expect Journal { seed: 1892, entries: [added] }.replay()?.list == [2]
  expect Journal { seed: 1892, entries: [added, misfit] }.replay() is none
}

test "an impossible journal is refused" {
  rust_painted = Entry(0, 2, :send(:paint))
  no_such_beam = Entry(0, 46, :send(:replace))
  before_the_start = Entry(-1, 2, :send(:scrape))
  for entry in [rust_painted, no_such_beam, before_the_start] {
    expect Journal { seed: 1892, entries: [entry] }.replay() is none
  }
}

test "a journal includes its own past, and no game that went another way" {
  scrape = Entry(2, 2, :send(:scrape))
  journal = Journal { seed: 1892, hour: 5, entries: [scrape] }
  expect journal.includes(journal) and journal.includes(Journal { seed: 1892, hour: 2 })
  for other in [
    Journal { ..journal, seed: 1 },
    Journal { ..journal, hour: 6 },
    Journal { ..journal, entries: [Entry(2, 3, :send(:scrape))] },
    Journal { seed: 1892, hour: 3 },
  ] {
    expect not journal.includes(other)
  }
}

test "a journal doesn't include another game that has the same orders" {
  (first, second) = (Journal { seed: 1892, hour: 5, id: "a" }, Journal { seed: 1892, id: "b" })
  expect first.includes(Journal { ..first, hour: 0 }) and not first.includes(second)
  expect not Journal { ..first, id: none }.includes(second)
}

test "a journal from far in the future stops when the bridge closes" {
  expect Journal { seed: 1892, hour: Int.max_value() }.replay()?.hour == 94
}

// These figures are just what the code gave. If they change, so have players' saved games and the
// bridges that they've sent to friends.
test "a bridge of each form ends as it always has" {
  for (seed, ending) in [
    (1, (70, 19, 247_760)), (2, (118, 35, 99_474)), (3, (70, 19, 112_513)), (4, (94, 27, 85_520)),
  ] {
    game = Journal { seed: Seed(seed), hour: 999 }.replay() else panic("it has no orders to refuse")
    expect (game.hour, game.carried, game.strengths.sum()) == ending
  }
}

// A whole game of list work, recalls and every order but a touch-up, as a saved journal.
fn without_touch_ups(seed: Seed) -> Journal {
  by_hand: List<Move> = [
    :send(:scrape), :send(:prime), :send(:paint), :send(:all_coats), :send(:replace), :recall,
  ]
  var play = Playthrough(seed), rng = random.new(seed)
  while play.game.line != :closed {
    (at, drawn) = (rng.below(play.game.beams.size), by_hand[rng.below(by_hand.size)])
    play.make_move(at, if rng.below(12) == 0 { :add_to_list } else { drawn }) catch _ { continue }
    play.advance()
  }

  play.journal
}

// These figures are what the code gave before there were touch-ups.
test "a busy game with no touch-up ends as it always has" {
  (seed, ending) = each(
    (1, (158, 43, 221_241, 18)),
    (2, (123, 35, 118_286, 22)),
    (3, (71, 19, 117_059, 20)),
    (4, (109, 31, 92_901, 26)),
  )
  game = without_touch_ups(Seed(seed)).replay() else panic("its orders were all taken")
  painted = game.beams.count(beam => beam.surface.has_paint())
  expect (game.hour, game.carried, game.strengths.sum(), painted) == ending
}
