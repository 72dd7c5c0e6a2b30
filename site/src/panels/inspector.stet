// The selected beam: its condition, its load, and what can be done about it.
import icons { Icon }
import ../picture/girder
import ../rules/game { patience_hours }
import ../rules/survey
import ../session
import ../viewing
import ../words
import ./beam_link { BeamLink }
import ./orders { Orders }

const find_label = "Find the hardest-worked rust"

pub view Inspector() {
  if session.is_closed and viewing.selected is none { return }

  <section class="panel inspector" aria-label="Selected beam">
    if viewing.selected is some(at) { <Report at={at}/> } else { <Briefing/> }
  </section>
}

view Briefing() {
  <h2>"Keep the trains running"</h2>
  <p>"Salt is eating this bridge, and you can't paint it all. Choose the beams that matter."</p>
  <ol>
    <li>
      <strong>"Pick a beam"</strong> " and read its load. The ugliest may be carrying the least."
    </li>
    <li>
      <strong>"Add it to the work list,"</strong>
      " and the painters will scrape, prime and paint it between the showers."
    </li>
    <li>
      <strong>"Send riveters"</strong> " when it's too thin to save. Paint puts no steel back."
    </li>
  </ol>
  <p>
    "A train that would overload any beam is held. If it waits {patience_hours} hours, the bridge closes."
  </p>
  <button on.click={viewing.select_urgent()}>{find_label}</button>
}

view Report(at: Int) {
  live game = session.play.game
  live beam = @game.beams[at]
  live load = session.loads[at]
  live look = girder.look_of(@beam)

  <header class="look-{@look.name}">
    <h2>{@game.name_of(at)}</h2>
    <span class="swatch">{@look.label}</span>
    <button
      class="icon small"
      aria-label={find_label}
      data-tip={find_label}
      data-tip-keys="F"
      on.click={viewing.select_urgent()}
    >
      <Icon name={icons.crosshair}/>
    </button>
  </header>
  <p id="condition">{words.condition(@beam, @game.design.exposures[at])}</p>
  <div class="gauges">
    <Gauge id="steel" class="look-{@look.name}" label="Steel left" percent={@beam.steel_percent()}>
      "Can bear {@game.strengths[at].with_commas()} kN"
    </Gauge>
    <Gauge
      id="load"
      class="band-{survey.band(@load.percent).name}"
      label="Peak load"
      percent={@load.percent}
    >
      "Must bear {@load.force.with_commas()} kN"
    </Gauge>
  </div>
  <Orders at={at}/>
  if viewing.handover is some(handover) {
    <HandedLoad handover={handover} is_missing={@beam.steel == 0}/>
  }
}

view HandedLoad(handover: survey.Handover, is_missing: Bool) {
  live state = if is_missing { "missing" } else { "thin" }

  <div id="handover">
    if handover.takers.is_empty() {
      <p class="muted">"It's handing no load to the beams around it."</p>
    } else {
      <p>
        "Being {@state}, it carries {handover.shed.with_commas()} kN less than a new one would. "
        "These take up the most:"
      </p>
      <ul>
        for taker in handover.takers {
          <li>
            <BeamLink at={taker.at}/> " " <span>"+{taker.extra_force.with_commas()} kN"</span>
          </li>
        }
      </ul>
    }
  </div>
}

view Gauge(label: Str, percent: Int, children: view(), ...div) {
  <div ...>
    <p class="reading"><span>{label}</span><strong>{words.load(percent)}</strong></p>
    <div class="bar"><div style.width="{min(percent, 100)}%"></div></div>
    <small>children()</small>
  </div>
}
