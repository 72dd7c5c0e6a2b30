// The game that's being played, and the ways in which it changes.
import ./address
import ./clock
import ./record
import ./rules/design { Seed, last_seed }
import ./rules/moves { Move }
import ./rules/outlook
import ./rules/playthrough { Playthrough }
import ./rules/survey
import ./saves
import ./viewing

var play = saves.opening_game()

pub live current = @play.game
pub live journal = @play.journal
pub live loads = survey.loads(@current)
pub live is_closed = @current.line == :closed
pub live work_list: List<Int> = if @is_closed { [] } else { @current.list }

// Only a move can change when a row will be dry, and that's too slow to work out every hour, since
// it may take the rest of the game.
live at_last_move = @play.at_last_move
pub live dry_hours = outlook.dry_hours(@at_last_move)

// The panel already shows why a move is refused.
pub fn make_move(at: Int, move: Move) {
  @play.make_move(at, move) catch _ { return }
  saves.keep(@journal)
  update_record_and_address()
}

pub fn toggle_listed(at: Int) {
  make_move(at, if @current.list.has(at) { :remove_from_list } else { :add_to_list })
}

pub fn advance() {
  @play.advance()
  saves.keep(@journal)
  update_record_and_address()
}

pub fn start_again() { start(@current.design.seed) }

pub fn start_new_bridge() {
  // This draws from every bridge but the present one.
  present = @current.design.seed
  drawn = Seed((present + Random.below(last_seed - 1)) % last_seed + 1)
  start(saves.first_unplayed(present, drawn) else panic("only a few bridges have games"))
}

fn start(seed: Seed) {
  previous = copy @journal
  take_up(saves.new_game(seed))
  viewing.deselect()
  saves.keep_fresh_start(@journal, previous)
  update_record_and_address()
}

// Puts another game in this one's place, with the clock stopped. It saves nothing.
pub fn take_up(take other: Playthrough) {
  @play = other
  clock.stop_on_the_hour()
}

fn update_record_and_address() {
  record.offer_score()
  address.set_bridge(@current.design.seed)
}
