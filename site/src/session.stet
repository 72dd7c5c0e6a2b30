// The game that's being played, and the clock that drives it.
import page
import router
import widgets/toasts
import ./news
import ./record { Record }
import ./rules/design { Seed, last_seed }
import ./rules/journal { Journal }
import ./rules/moves { Move }
import ./rules/outlook
import ./rules/playthrough { Playthrough }
import ./rules/survey
import ./saves

pub table Pace | label: Str | rate: F64 {
  normal       | "1×"       | 1.0
  fast         | "3×"       | 3.0
}

// What the beams' colors show.
pub table Lens | label: Str {
  paintwork    | "Paintwork"
  load         | "Peak load"
  forces       | "Live forces"
}

// The clock slows for a train, so that there's time to watch it.
const seconds_per_hour = 2.0
const seconds_per_crossing = 5.0

const first_seed = 1892

var play = opening_game()
pub live current = @play.game

// Only a move can change when a row will be dry, and that's too slow to work out every hour, since
// it may take the rest of the game.
live at_last_move = @play.at_last_move
pub live dry_hours = outlook.dry_hours(@at_last_move)

// How much of this hour has gone, from 0 to 1. The rules know only whole hours.
pub var progress = 0.0

pub var selected: Int? = none
pub var lens = Lens.paintwork
pub var pace = Pace.normal
pub var pauses_for_crews = false
var is_paused = true

pub live loads = survey.loads(@current)
pub live handover = @selected.map(at => survey.handover(@current, at))
pub live is_closed = @current.line == :closed
pub live is_running = not @is_paused and not @is_closed
pub live work_list: List<Int> = if @is_closed { [] } else { @current.list }
pub live has_begun = @current.hour > 0 or @progress > 0.0

live score = Record { trains: @current.carried, bridge: @current.design.name }
live saved_journal = saves.find(@play.journal.seed)

fn linked_seed() -> Seed? { Seed.of(try (try router.query("bridge")).to_int()) }

fn opening_game() -> Playthrough {
  seed = linked_seed() else saves.latest_seed() else first_seed
  if saves.find(seed) is some(saved) and Playthrough.of(saved) is some(loaded) {
    loaded
  } else {
    new_game(seed)
  }
}

fn new_game(seed: Seed) -> Playthrough { Playthrough(seed, id: page.uuid()) }

// If this tab has missed another's play, nothing is saved, and `follow_other_tabs` catches up.
fn save(given_up: Journal? = none) {
  saves.keep(@play.journal, given_up else @play.journal)
  record.offer(@score)

  // The address names the bridge, so that a reload finds it and a friend can be sent it.
  if linked_seed() != @play.journal.seed { router.replace("?bridge={@play.journal.seed}") }
}

// The panel already shows why a move is refused.
pub fn make_move(at: Int, move: Move) {
  @play.make_move(at, move) catch _ { return }
  save()
}

pub fn start_again() { start(@current.design.seed) }

pub fn start_new_bridge() {
  // This draws from every bridge but the present one.
  present = @current.design.seed
  drawn = Seed((present + Random.below(last_seed - 1)) % last_seed + 1)
  start(saves.first_unplayed(present, drawn) else panic("only a few bridges have games"))
}

fn start(seed: Seed) {
  given_up = copy @play.journal
  take_up(new_game(seed))
  @selected = none
  save(given_up: given_up)
}

fn take_up(take other: Playthrough) {
  @play = other
  @progress = 0.0
  pause()
}

pub fn toggle_pause() { @is_paused = not @is_paused }

pub fn pause() { @is_paused = true }

pub fn set_pauses_for_crews(is_on: Bool) { @pauses_for_crews = is_on }

pub fn set_pace(chosen: Pace) { @pace = chosen }

pub fn set_lens(chosen: Lens) { @lens = chosen }

pub fn select(at: Int) { @selected = at }

pub fn select_urgent() { @selected = survey.most_urgent(@current) }

pub fn toggle_listed(at: Int) {
  make_move(at, if @current.list.has(at) { :remove_from_list } else { :add_to_list })
}

task report_unreadable_game {
  // The page opens with this bridge's saved game, unless that can't be played.
  is_unplayable = @saved_journal is some(saved) and saved != @play.journal
  if is_unplayable or saves.has_unreadable() {
    toasts.show("A saved game couldn't be read.", kind: :warning, duration: 0s)
  }
}

// If another tab plays this bridge or starts it again, this one stops and keeps up.
task follow_other_tabs {
  restart on @saved_journal

  saved = @saved_journal else return
  if @play.journal.includes(saved) { return }

  take_up(Playthrough.of(saved) else return)
}

// A game that's loaded counts too, since it may have been saved when the record couldn't be.
task count_score {
  restart on @score

  record.offer(@score)
}

task keep_time {
  run while @is_running

  var last_frame = await Window.next_frame()
  loop {
    now = await Window.next_frame()

    // A hidden tab gets no frames, so a long gap counts as a short one.
    pass_seconds(min(now - last_frame, 250.0) / 1000.0 * @pace.rate)
    last_frame = now
  }
}

fn pass_seconds(seconds: F64) {
  @progress += seconds
    / (if @current.line == :crossing { seconds_per_crossing } else { seconds_per_hour })
  if @progress >= 1.0 { finish_hour() }
}

fn finish_hour() {
  before = copy @current
  @progress = 0.0
  @play.advance()
  save()
  for setback in news.setbacks(before, @current) { toasts.show(setback, kind: :warning) }

  if @pauses_for_crews and news.has_crew_finished(before, @current) { pause() }

  // A hold that would close the bridge is too important to miss at speed.
  if @current.line == :held(@current.hour) and outlook.release_hour(@current) is none { pause() }
}
