// Which games are kept. A shelf is a list of journals, with the latest first.
import ./design { Seed, last_seed }
import ./journal { Journal }

const most_kept = 8

spec fn is_game(journal: Journal) -> Bool { journal.hour > 0 or journal.entries.size > 0 }

spec fn has_all_of(journal: Journal, other: Journal) -> Bool {
  journal.seed == other.seed
    and journal.hour >= other.hour
    and journal.entries.starts_with(other.entries)
}

pub fn find(shelf: [Journal], seed: Seed) -> Journal? {
  shelf.first_where(journal => journal.seed == seed)
}

// A tab can miss another's saves, so this does nothing unless the tab has `seen` all of the game
// that it would replace. `seen` is the journal itself, or the one that's given up for a fresh
// start.
//
// A blank journal only marks which bridge is the latest, so it doesn't take a game's place.
pub fn put(edit shelf: List<Journal>, journal: Journal, seen: Journal) {
  spec saved = (old shelf).first_where(other => other.seed == journal.seed)
  spec games = (old shelf).filter(other => other.seed != journal.seed and is_game(other))
  claim if saved is some(game) and game.is_playable() and not seen.includes(game) {
    shelf == old shelf
  } else {
    shelf == [journal] + games[..min(games.size, if is_game(journal) { 7 } else { 8 })]
  }

  // No hour or order on this bridge is lost to a tab that never had it.
  claim if saved is some(game) and game.is_playable() { shelf.has(game) or has_all_of(seen, game) }

  // Nothing that was played on another bridge is lost, unless this is a ninth game.
  claim if (if is_game(journal) { 1 } else { 0 }) + games.size <= 8 {
    every other in old shelf {
      other.seed == journal.seed or not is_game(other) or shelf.has(other)
    }
  }

  if find(shelf, journal.seed) is some(game) and not seen.includes(game) and game.is_playable() {
    return
  }

  shelf.retain(other => other.seed != journal.seed and not other.is_blank())
  shelf.truncate(if journal.is_blank() { most_kept } else { most_kept - 1 })
  shelf.insert(0, journal)
}

// Counting on from `drawn`, the first bridge that isn't the present one and has no game to lose.
pub fn first_unplayed(shelf: [Journal], present: Seed, drawn: Seed) -> Seed? {
  claim if result is some(seed) {
    seed != present and every journal in shelf { journal.seed != seed }
  }

  for step in 0..last_seed {
    seed = Seed((drawn - 1 + step) % last_seed + 1)
    if seed != present and not shelf.any(journal => journal.seed == seed) { return seed }
  }

  none
}

expect first_unplayed([], 1, 5) == 5
expect first_unplayed([Journal { seed: 2 }, Journal { seed: 9999 }], 1, 9999) == 3

test "a bridge is found even if all the next ones are taken" (drawn: Seed) {
  in_a_row = List.filled_by(11, step => Seed((drawn - 1 + step) % 9999 + 1))
  shelf = in_a_row[1..10].map(seed => Journal { seed })
  expect first_unplayed(shelf, drawn, drawn) == in_a_row[10]
}
