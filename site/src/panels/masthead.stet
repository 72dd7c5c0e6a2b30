// The title, the score and the clock's controls.
import icons { Icon }
import widgets/dialog
import ../clock { Pace }
import ../record
import ../session
import ../words
import ./handbook { Handbook }

pub view Masthead() {
  live game = session.play.game

  <header class="masthead">
    <hgroup>
      <h1><span>"Rust"</span> " Never Finishes"</h1>
      <p id="bridge-name">
        "{@game.design.name} · {@game.design.form.label} · No. {@game.design.seed}"
      </p>
    </hgroup>
    <dl>
      <div><dt class="caption">"Trains carried"</dt><dd id="carried">{@game.carried}</dd></div>
      <div><dt class="caption">"Record"</dt><dd id="record">{record.best.trains}</dd></div>
      <div>
        <dt class="caption" id="day">"Day {words.day(@game.hour)}"</dt>
        <dd id="clock">{words.clock(@game.hour)}</dd>
      </div>
    </dl>
    <div class="row">
      <ClockControls/>
      <Handbook/>
      <button class="ghost" on.click={ask_for_new_bridge()}>"New bridge"</button>
    </div>
  </header>
}

action ask_for_new_bridge() {
  skip if running

  if clock.has_begun and not session.is_closed {
    clock.pause()
    detail = "It's still open. Your record is kept, and the next bridge starts from no trains."
    if not await dialog.confirm(
      "Leave this bridge?",
      detail: detail,
      accept: "Leave",
      decline: "Stay",
    ) {
      return
    }
  }

  session.start_new_bridge()
}

view ClockControls() {
  <button
    class="play"
    class.primary={not clock.is_running}
    disabled={session.is_closed}
    on.click={clock.toggle_pause()}
  >
    <Icon name={if clock.is_running { icons.pause } else { icons.play }}/>
    if clock.is_running { "Pause" } else if clock.has_begun { "Resume" } else { "Start" }
  </button>
  <div class="segmented" role="group" aria-label="Speed">
    for pace in Pace.all {
      <button aria-pressed={pace == clock.pace} on.click={clock.set_pace(pace)}>
        {pace.label}
      </button>
    }
  </div>
}
