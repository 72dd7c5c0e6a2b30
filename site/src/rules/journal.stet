// A game is saved as the orders that were given. Loading plays them again, so even a journal that
// was written by hand can only give a game that keeps the rules.
import json { Json }
import ./crews { Order }
import ./design { Seed }
import ./game { Game }

pub type ListChange = add | remove | move(row: Int)

// An entry has an order or a change to the work list, and one with neither is a recall.
pub data Entry { hour: Int, at: Int, order: Order?, list: ListChange? = none }

// Fails if the game refuses it.
pub fn Entry.apply(self, edit game: Game) {
  match (@order, @list) {
    (some(order), _) => game.send(@at, order)
    (none, some(:add)) => game.add_to_list(@at)
    (none, some(:remove)) => game.remove_from_list(@at)
    (none, some(:move(row))) => game.move_in_list(@at, row)
    (none, none) => game.recall(@at)
  }
}

// `id` tells apart two games on one bridge, which may have the same orders. Only a game that was
// begun before there were ids has none, so that's never a restart of one that has.
pub data Journal { seed: Seed, hour: Int = 0, entries: List<Entry> = [], id: Text? = none }
pub Journal is Json

pub fn Journal.is_blank(self) -> Bool { @hour <= 0 and @entries.is_empty() }

// Whether this is the same game as `earlier`, played at least as far.
pub fn Journal.includes(self, earlier: Journal) -> Bool {
  @seed == earlier.seed
    and (earlier.id is none or @id == earlier.id)
    and @hour >= earlier.hour
    and @entries.starts_with(earlier.entries)
    and @entries[earlier.entries.size..].all(entry => entry.hour >= earlier.hour)
}

// It's none if the journal sends a crew that couldn't have gone, or makes a change to the list that
// would have been refused. A recall that couldn't have been made changes nothing, as in play.
pub fn Journal.replay(self) -> Game? {
  var game = Game(@seed)
  for entry in @entries {
    run_until(edit game, entry.hour)
    if entry.hour != game.hour or not (0 <= entry.at < game.beams.size) { return none }

    entry.apply(edit game) catch _ { return none }
  }

  run_until(edit game, @hour)
  game
}

pub fn Journal.is_playable(self) -> Bool { @replay() is not none }

fn run_until(edit game: Game, hour: Int) {
  while game.hour < hour and game.line != :closed { game.advance() }
}
