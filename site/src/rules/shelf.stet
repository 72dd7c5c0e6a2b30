// Which games are kept. A shelf is a list of journals, with the latest first.
import ./journal { Journal }

const most_kept = 8

pub fn put(edit shelf: List<Journal>, journal: Journal) {
  spec others = (old shelf).filter(other => other.seed != journal.seed)
  claim shelf == [journal] + others[..min(others.size, 7)]

  // No other bridge's game is lost while there's room for it.
  claim if others.size < 8 {
    every other in old shelf { other.seed == journal.seed or shelf.has(other) }
  }

  shelf.retain(other => other.seed != journal.seed)
  shelf.insert(0, journal)
  shelf.truncate(most_kept)
}
