import ./helpers { pass }

test "a journal gives back the game that it was kept for" (
  seed: Seed,
  moves: List<(u8, u8, Order?)>,
) {
  var game = Game(seed), entries = List<Entry>()
  for (hours, place, order) in moves {
    pass(edit game, hours % 4)
    at = Int(place % 6)
    match order {
      some(given) => game.send(at, given) catch _ { continue }
      none => game.recall(at)
    }

    entries.push(Entry { hour: game.hour, at, order })
  }

  expect Journal { seed, hour: game.hour, entries }.replay() == game
}

test "an impossible journal is refused" {
  rust_painted = Entry { hour: 0, at: 2, order: :paint }
  no_such_beam = Entry { hour: 0, at: 46, order: :replace }
  before_the_start = Entry { hour: -1, at: 2, order: :scrape }
  for entry in [rust_painted, no_such_beam, before_the_start] {
    expect Journal { seed: 1892, entries: [entry] }.replay() is none
  }
}

test "a journal includes its own past, and no game that went another way" {
  scrape = Entry { hour: 2, at: 2, order: :scrape }
  journal = Journal { seed: 1892, hour: 5, entries: [scrape] }
  expect journal.includes(journal) and journal.includes(Journal { seed: 1892, hour: 2 })
  for other in [
    Journal { ..journal, seed: 1 },
    Journal { ..journal, hour: 6 },
    Journal { ..journal, entries: [Entry { ..scrape, at: 3 }] },
    Journal { seed: 1892, hour: 3 },
  ] {
    expect not journal.includes(other)
  }
}

test "a journal from far in the future stops when the bridge closes" {
  expect Journal { seed: 1892, hour: Int.max_value() }.replay()?.hour == 94
}

// These figures are just what the code gave. If they change, so have players' saved games and the
// bridges that they've sent to friends.
test "a bridge of each form ends as it always has" {
  for (seed, ending) in [
    (1, (70, 19, 247_760)), (2, (118, 35, 99_474)), (3, (70, 19, 112_513)), (4, (94, 27, 85_520)),
  ] {
    game = Journal { seed: Seed(seed), hour: 999 }.replay() else panic("it has no orders to refuse")
    expect (game.hour, game.carried, game.strengths.sum()) == ending
  }
}
