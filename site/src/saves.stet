// How games are saved, loaded and followed from tab to tab. Each of the last few bridges has its
// own saved game, so that a friend's link doesn't replace one. rules/shelf.stet says which are
// kept.
import json
import page
import storage
import widgets/toasts
import ./address
import ./rules/design { Seed }
import ./rules/journal { Journal }
import ./rules/playthrough { Playthrough }
import ./rules/shelf
import ./session

const games_key = "games"
const first_seed = 1892

// The latest is first.
live slot = storage.slot(games_key, List<Journal>(), from_text: readable_games)

// Each game is read by itself, so that a bad one doesn't take the others with it.
fn readable_games(text: Str) -> List<Journal>? {
  items = try json.try_decode<List<json.RawJson>>(text)
  items.filter_map(item => json.try_decode<Journal>(item.text()))
}

// Whether the saved text, or any game in it, can't be read.
fn has_unreadable() -> Bool {
  Storage.get(:local, games_key) is some(text) and json.try_decode<List<Journal>>(text) is none
}

// The game that the page opened with, and whether it stands in for a save that can't be played.
data Opening { play: Playthrough, has_unplayable_save: Bool = false }

var opening = load(address.bridge() else @slot.value.first()?.seed else first_seed)

fn load(seed: Seed) -> Opening {
  saved = shelf.find(@slot.value, seed) else return Opening { play: new_game(seed) }
  match Playthrough.of(saved) {
    some(play) => Opening { play }
    none => Opening { play: new_game(seed), has_unplayable_save: true }
  }
}

pub fn opening_game() -> Playthrough { @opening.play }

task report_unreadable_game {
  if @opening.has_unplayable_save or has_unreadable() {
    toasts.show("A saved game couldn't be read.", kind: :warning, duration: 0s)
  }
}

// Its id lets other tabs tell it from the last game on that bridge.
pub fn new_game(seed: Seed) -> Playthrough { Playthrough(seed, id: page.uuid()) }

pub fn first_unplayed(present: Seed, drawn: Seed) -> Seed? {
  shelf.first_unplayed(@slot.value, present, drawn)
}

// Saves the game in play. If another tab has saved play on this bridge that this game lacks,
// nothing is saved, and `follow_other_tabs` catches up.
pub fn keep(journal: Journal) {
  @slot.change(journals => shelf.put(edit journals, journal, journal))
}

// A fresh start has none of the saved game's play. So it may take that game's place only if the
// `previous` one in this tab had all of it, which shows that the player knew what they gave up.
pub fn keep_fresh_start(journal: Journal, previous: Journal) {
  @slot.change(journals => shelf.put(edit journals, journal, previous))
}

live saved_here = shelf.find(@slot.value, session.play.journal.seed)

// If another tab plays this bridge or starts it again, this one stops and keeps up.
task follow_other_tabs {
  restart on @saved_here

  saved = @saved_here else return
  if session.play.journal.includes(saved) { return }

  session.take_up(Playthrough.of(saved) else return)
}
