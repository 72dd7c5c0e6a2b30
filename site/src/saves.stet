// The games on the last few bridges. Each has its own, so that a friend's link doesn't replace one.
import storage
import ./rules/design { Seed }
import ./rules/journal { Journal }
import ./rules/shelf

// The latest is first.
live slot = storage.slot("games", List<Journal>())

pub fn latest_seed() -> Seed? { @slot.value.first()?.seed }

pub fn find(seed: Seed) -> Journal? { shelf.find(@slot.value, seed) }

pub fn first_unplayed(present: Seed, drawn: Seed) -> Seed? {
  shelf.first_unplayed(@slot.value, present, drawn)
}

pub fn keep(journal: Journal, seen: Journal) {
  @slot.change(journals => shelf.put(edit journals, journal, seen))
}
