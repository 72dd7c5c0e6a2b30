// The figures that are pinned to beams.
import ../rules/survey
import ../session
import ./layout

pub view Tags() {
  <g aria-hidden="true">
    for at, load in session.loads key at {
      band = survey.band(load.percent)
      if session.lens == :load or (session.lens == :paintwork and band is not :easy | :working) {
        <Tag at={at} share={load_share(at)} class="load-tag band-{band.name}">
          "{load.percent}%"
        </Tag>
      }
    }
    if session.lens == :paintwork and session.handover is some(handover) {
      for taker in handover.takers {
        <Tag at={taker.at} share={gain_share(taker.at)} class="gain-tag">
          "+{taker.extra_force}"
        </Tag>
      }
    }
  </g>
}

// Braces cross at their middles, so their figures go lower down.
fn load_share(at: Int) -> F64 {
  if session.current.design.frame.members[at].is_brace { 0.28 } else { 0.55 }
}

fn gain_share(at: Int) -> F64 {
  if session.current.design.frame.members[at].is_brace { 0.72 } else { 0.2 }
}

view Tag(at: Int, share: F64, children: view(), ...g) {
  live place = layout.along(session.current.design.frame, at, share)

  <g transform={layout.move_to(@place)} on.click={session.select(at)} ...>
    <rect x="-22" y="-11" width="44" height="22" rx="11"/>
    <text y="5">children()</text>
  </g>
}
