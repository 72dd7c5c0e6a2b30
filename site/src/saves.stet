// The games on the last few bridges. Each has its own, so that a friend's link doesn't replace one.
import json
import storage
import ./rules/design { Seed }
import ./rules/journal { Journal }
import ./rules/shelf

const games_key = "games"

// The latest is first.
live slot = storage.slot(games_key, List<Journal>(), from_text: readable_games)

// Each game is read by itself, so that a bad one doesn't take the others with it.
fn readable_games(text: Str) -> List<Journal>? {
  items = try json.try_decode<List<json.RawJson>>(text)
  items.filter_map(item => json.try_decode<Journal>(item.text()))
}

// Whether the saved text, or any game in it, can't be read.
pub fn has_unreadable() -> Bool {
  Storage.get(:local, games_key) is some(text) and json.try_decode<List<Journal>>(text) is none
}

pub fn latest_seed() -> Seed? { @slot.value.first()?.seed }

pub fn find(seed: Seed) -> Journal? { shelf.find(@slot.value, seed) }

pub fn first_unplayed(present: Seed, drawn: Seed) -> Seed? {
  shelf.first_unplayed(@slot.value, present, drawn)
}

pub fn keep(journal: Journal, seen: Journal) {
  @slot.change(journals => shelf.put(edit journals, journal, seen))
}
