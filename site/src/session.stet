// The game that's being played, and the clock that drives it.
import router
import ./rules/crews { Order }
import ./rules/design { Seed }
import ./rules/game { Game }
import ./rules/outlook
import ./rules/survey

pub table Pace | label: Str | rate: F64 {
  normal       | "1×"       | 1.0
  fast         | "3×"       | 3.0
}

// The clock slows for a train, so that there's time to watch it.
const seconds_per_hour = 2.0
const seconds_per_crossing = 5.0

const first_seed = 1892

pub var current = Game(linked_seed() else first_seed)

// How much of this hour has gone, from 0 to 1. Only the picture uses it.
pub var progress = 0.0

pub var selected: Int? = none
pub var pace = Pace.normal
var is_paused = true

pub live loads = survey.loads(@current)
pub live is_closed = @current.line == :closed
pub live is_running = not @is_paused and not @is_closed
pub live has_begun = @current.hour > 0 or @progress > 0.0

fn linked_seed() -> Seed? { Seed.of(try (try router.query("bridge")).to_int()) }

pub fn toggle_pause() { @is_paused = not @is_paused }

pub fn set_pace(chosen: Pace) { @pace = chosen }

pub fn select(at: Int?) { @selected = at }

pub fn select_urgent() { @selected = survey.most_urgent(@current) }

// The panel already shows why an order is refused.
pub fn send(at: Int, order: Order) {
  @current.send(at, order) catch _ { return }
}

pub fn recall(at: Int) { @current.recall(at) }

task keep_time {
  run while @is_running

  var last_frame = await Window.next_frame()
  loop {
    now = await Window.next_frame()

    // A hidden tab gets no frames, so a long gap counts as a short one.
    pass_seconds(min(now - last_frame, 250.0) / 1000.0 * @pace.rate)
    last_frame = now
  }
}

fn pass_seconds(seconds: F64) {
  @progress += seconds
    / (if @current.line == :crossing { seconds_per_crossing } else { seconds_per_hour })
  if @progress >= 1.0 { finish_hour() }
}

fn finish_hour() {
  @progress = 0.0
  @current.advance()

  // A hold that would close the bridge is too important to miss at speed.
  if @current.line == :held(@current.hour) and outlook.release_hour(@current) is none {
    @is_paused = true
  }
}
