// The game that's being played, and the ways in which it changes.
import ./address
import ./clock
import ./record
import ./rules/design { Seed, last_seed }
import ./rules/moves { Move }
import ./rules/outlook
import ./rules/playthrough { Playthrough }
import ./rules/survey
import ./saves
import ./viewing

// Read this directly. Whatever reads a var runs again only if the fields that it uses have changed,
// which isn't so for a live value that stands for the whole game.
pub var play = saves.opening_game()

pub live loads = survey.loads(@play.game)
pub live is_closed = @play.game.line == :closed
pub live work_list: List<Int> = if @is_closed { [] } else { @play.game.list }

// Only a move can change when a row will be dry, and that's too slow to work out every hour, since
// it may take the rest of the game.
pub live dry_hours = outlook.dry_hours(@play.at_last_move)

// The panel already shows why a move is refused.
pub fn make_move(at: Int, move: Move) {
  @play.make_move(at, move) catch _ { return }
  saves.keep(@play.journal)
  update_record_and_address()
}

pub fn toggle_listed(at: Int) {
  make_move(at, if @play.game.list.has(at) { :remove_from_list } else { :add_to_list })
}

pub fn advance() {
  @play.advance()
  saves.keep(@play.journal)
  update_record_and_address()
}

pub fn start_again() { start(@play.game.design.seed) }

pub fn start_new_bridge() {
  // This draws from every bridge but the present one.
  present = @play.game.design.seed
  drawn = Seed((present + Random.below(last_seed - 1)) % last_seed + 1)
  start(saves.first_unplayed(present, drawn) else panic("only a few bridges have games"))
}

fn start(seed: Seed) {
  previous = copy @play.journal
  take_up(saves.new_game(seed))
  viewing.deselect()
  saves.keep_fresh_start(@play.journal, previous)
  update_record_and_address()
}

// Puts another game in this one's place, with the clock stopped. It saves nothing.
pub fn take_up(take other: Playthrough) {
  @play = other
  clock.stop_on_the_hour()
}

fn update_record_and_address() {
  record.offer_score()
  address.set_bridge(@play.game.design.seed)
}
