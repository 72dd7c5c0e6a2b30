// The figures that are pinned to beams. Each beam has room for one, and its load comes first.
import ../rules/survey { Band }
import ../session { Lens }
import ./layout

table shows_load(lens: Lens, band: Band) -> Bool {
  :load      | _                               => true
  :paintwork | :strained or :critical or :over => true
  _          | _                               => false
}

pub view Tags() {
  <g aria-hidden="true">
    for at, load in session.loads key at {
      band = survey.band(load.percent)
      if shows_load(session.lens, band) {
        <Tag at={at} class="load-tag band-{band.name}">"{load.percent}%"</Tag>
      } else if session.handover?.extra_force_on(at) is some(extra) {
        <Tag at={at} class="gain-tag">"+{extra}"</Tag>
      }
    }
  </g>
}

view Tag(at: Int, children: view(), ...g) {
  live frame = session.current.design.frame

  // Braces cross at their middles, so their tags go lower down.
  live share = if @frame.members[at].is_brace { 0.28 } else { 0.55 }

  <g
    role="presentation"
    transform={layout.move_to(layout.along(@frame, at, @share))}
    on.click={session.select(at)}
    ...
  >
    <rect x="-23" y="-11" width="46" height="22" rx="11"/>
    <text y="5">children()</text>
  </g>
}
