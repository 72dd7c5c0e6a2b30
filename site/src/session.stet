// The game that's being played.
import page
import router
import widgets/toasts
import ./clock
import ./record { Record }
import ./rules/design { Seed, last_seed }
import ./rules/journal { Journal }
import ./rules/moves { Move }
import ./rules/outlook
import ./rules/playthrough { Playthrough }
import ./rules/survey
import ./saves
import ./viewing

const first_seed = 1892

var play = opening_game()
pub live current = @play.game

// Only a move can change when a row will be dry, and that's too slow to work out every hour, since
// it may take the rest of the game.
live at_last_move = @play.at_last_move
pub live dry_hours = outlook.dry_hours(@at_last_move)

pub live loads = survey.loads(@current)
pub live is_closed = @current.line == :closed
pub live work_list: List<Int> = if @is_closed { [] } else { @current.list }

live score = Record { trains: @current.carried, bridge: @current.design.name }
live saved_journal = saves.find(@play.journal.seed)

fn linked_seed() -> Seed? { Seed.of(try (try router.query("bridge")).to_int()) }

fn opening_game() -> Playthrough {
  seed = linked_seed() else saves.latest_seed() else first_seed
  if saves.find(seed) is some(saved) and Playthrough.of(saved) is some(loaded) {
    loaded
  } else {
    new_game(seed)
  }
}

fn new_game(seed: Seed) -> Playthrough { Playthrough(seed, id: page.uuid()) }

// If this tab has missed another's play, nothing is saved, and `follow_other_tabs` catches up.
fn save(given_up: Journal? = none) {
  saves.keep(@play.journal, given_up else @play.journal)
  record.offer(@score)

  // The address names the bridge, so that a reload finds it and a friend can be sent it.
  if linked_seed() != @play.journal.seed { router.replace("?bridge={@play.journal.seed}") }
}

// The panel already shows why a move is refused.
pub fn make_move(at: Int, move: Move) {
  @play.make_move(at, move) catch _ { return }
  save()
}

pub fn advance() {
  @play.advance()
  save()
}

pub fn start_again() { start(@current.design.seed) }

pub fn start_new_bridge() {
  // This draws from every bridge but the present one.
  present = @current.design.seed
  drawn = Seed((present + Random.below(last_seed - 1)) % last_seed + 1)
  start(saves.first_unplayed(present, drawn) else panic("only a few bridges have games"))
}

fn start(seed: Seed) {
  given_up = copy @play.journal
  take_up(new_game(seed))
  viewing.deselect()
  save(given_up: given_up)
}

fn take_up(take other: Playthrough) {
  @play = other
  clock.stop_on_the_hour()
}

pub fn toggle_listed(at: Int) {
  make_move(at, if @current.list.has(at) { :remove_from_list } else { :add_to_list })
}

task report_unreadable_game {
  // The page opens with this bridge's saved game, unless that can't be played.
  is_unplayable = @saved_journal is some(saved) and saved != @play.journal
  if is_unplayable or saves.has_unreadable() {
    toasts.show("A saved game couldn't be read.", kind: :warning, duration: 0s)
  }
}

// If another tab plays this bridge or starts it again, this one stops and keeps up.
task follow_other_tabs {
  restart on @saved_journal

  saved = @saved_journal else return
  if @play.journal.includes(saved) { return }

  take_up(Playthrough.of(saved) else return)
}

// A game that's loaded counts too, since it may have been saved when the record couldn't be.
task count_score {
  restart on @score

  record.offer(@score)
}
