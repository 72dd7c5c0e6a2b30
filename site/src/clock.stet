// The clock that drives the game.
import widgets/toasts
import ./news
import ./rules/outlook
import ./session

pub table Pace | label: Str | rate: F64 {
  normal       | "1×"       | 1.0
  fast         | "3×"       | 3.0
}

// The clock slows for a train, so that there's time to watch it.
const seconds_per_hour = 2.0
const seconds_per_crossing = 5.0

// How much of this hour has gone, from 0 to 1. The rules know only whole hours.
pub var progress = 0.0

pub var pace = Pace.normal
pub var pauses_for_crews = false
var is_paused = true

pub live is_running = not @is_paused and not session.is_closed
pub live has_begun = session.play.game.hour > 0 or @progress > 0.0

pub fn toggle_pause() { @is_paused = not @is_paused }

pub fn pause() { @is_paused = true }

pub fn stop_on_the_hour() {
  @progress = 0.0
  pause()
}

pub fn set_pauses_for_crews(is_on: Bool) { @pauses_for_crews = is_on }

pub fn set_pace(chosen: Pace) { @pace = chosen }

task keep_time {
  run while @is_running

  var last_frame = await Window.next_frame()
  loop {
    now = await Window.next_frame()

    // A hidden tab gets no frames, so a long gap counts as a short one.
    pass_seconds(min(now - last_frame, 250.0) / 1000.0 * @pace.rate)
    last_frame = now
  }
}

fn pass_seconds(seconds: F64) {
  is_crossing = session.play.game.line == :crossing
  @progress += seconds / (if is_crossing { seconds_per_crossing } else { seconds_per_hour })
  if @progress >= 1.0 { finish_hour() }
}

fn finish_hour() {
  before = copy session.play.game
  @progress = 0.0
  session.advance()

  after = session.play.game
  for setback in news.setbacks(before, after) { toasts.show(setback, kind: :warning) }

  if @pauses_for_crews and news.has_crew_finished(before, after) { pause() }

  // A hold that would close the bridge is too important to miss at speed.
  if after.line == :held(after.hour) and outlook.release_hour(after) is none { pause() }
}
