// A game is saved as the moves that were made. Loading plays them again, so even a journal that
// was written by hand can only give a game that keeps the rules.
import json { Json }
import ./crews { Order }
import ./design { Seed }
import ./game { Game, run_until }
import ./moves { Move }

// A move, the beam that it was made on, and when. The private fields are how the saved text spells
// the move. They're kept as they were read, so that a game is always written back unchanged.
pub type Entry {
  pub readonly hour: Int,
  pub readonly at: Int,
  order: Order?,
  list: ListChange? = none,
}

pub Entry is Json

type ListChange = add | remove | move(row: Int)

pub fn Entry.new(hour: Int, at: Int, move: Move) -> Entry {
  claim result.hour == hour and result.at == at and result.move() == move

  match move {
    :send(order) => Entry { hour, at, order }
    :recall => Entry { hour, at, order: none }
    :add_to_list => Entry { hour, at, order: none, list: :add }
    :remove_from_list => Entry { hour, at, order: none, list: :remove }
    :move_in_list(row) => Entry { hour, at, order: none, list: :move(row) }
  }
}

// Only text that was written by hand has both an order and a change to the list.
pub fn Entry.move(self) -> Move {
  match (@order, @list) {
    (some(order), _) => :send(order)
    (none, none) => :recall
    (none, some(:add)) => :add_to_list
    (none, some(:remove)) => :remove_from_list
    (none, some(:move(row))) => :move_in_list(row)
  }
}

// `id` tells apart two games on one bridge, which may have the same orders. Only a game that was
// begun before there were ids has none, so that's never a restart of one that has.
pub data Journal { seed: Seed, hour: Int = 0, entries: List<Entry> = [], id: Text? = none }
pub Journal is Json

pub fn Journal.is_blank(self) -> Bool { @hour <= 0 and @entries.is_empty() }

// Whether this is the same game as `earlier`, played at least as far.
pub fn Journal.includes(self, earlier: Journal) -> Bool {
  @seed == earlier.seed
    and (earlier.id is none or @id == earlier.id)
    and @hour >= earlier.hour
    and @entries.starts_with(earlier.entries)
    and @entries[earlier.entries.size..].all(entry => entry.hour >= earlier.hour)
}

// It's none if the journal sends a crew that couldn't have gone, or makes a change to the list that
// would have been refused. A recall that couldn't have been made changes nothing, as in play.
pub fn Journal.replay(self) -> Game? {
  var game = Game(@seed)
  for entry in @entries {
    run_until(edit game, entry.hour)
    if entry.hour != game.hour or not (0 <= entry.at < game.beams.size) { return none }

    entry.move().apply(edit game, entry.at) catch _ { return none }
  }

  run_until(edit game, @hour)
  game
}

pub fn Journal.is_playable(self) -> Bool { @replay() is not none }
