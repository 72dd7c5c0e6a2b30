// The figures that are pinned to beams, and the marks of those that are listed. Each beam has room
// for one figure, and its load comes first.
import ../rules/frame { Point }
import ../rules/survey { Band }
import ../session
import ../viewing { Lens }
import ./layout
import ./spots { mark_width, tag_height, tag_width }

table shows_load(lens: Lens, band: Band) -> Bool {
  :load      | _                               => true
  :paintwork | :strained or :critical or :over => true
  _          | _                               => false
}

fn has_load_tag(at: Int) -> Bool {
  shows_load(viewing.lens, survey.band(session.loads[at].percent))
}

pub view Tags(scale: F64) {
  live frame = session.play.game.design.frame
  live wanted = session.play.game.positions()
    .filter(at => has_load_tag(at) or viewing.handover?.extra_force_on(at) is not none)
    .sorted_by(at => -session.loads[at].percent)
  live placed = spots.of_tags(@frame, @wanted, session.work_list, scale)

  <g
    aria-hidden="true"
    style.--tag-text-height="{spots.tag_text_height}px"
    style.--mark-text-height="{spots.mark_text_height}px"
  >
    for at, load in session.loads key at {
      spot = @placed.get(at) else continue
      if has_load_tag(at) {
        <Tag
          at={at}
          spot={spot}
          scale={scale}
          class="load-tag band-{survey.band(load.percent).name}"
        >
          "{load.percent}%"
        </Tag>
      } else if viewing.handover?.extra_force_on(at) is some(extra) {
        <Tag at={at} spot={spot} scale={scale} class="gain-tag">"+{extra}"</Tag>
      }
    }
    for row, at in session.work_list key at {
      <Pin
        at={at}
        spot={spots.of_mark(@frame, at, scale)}
        scale={spots.mark_scale(scale)}
        class="list-mark"
      >
        <circle r={mark_width / 2.0}/>
        <text y="6">"{row + 1}"</text>
      </Pin>
    }
  </g>
}

view Tag(at: Int, spot: Point, scale: F64, children: view(), ...g) {
  <Pin at={at} spot={spot} scale={scale} ...>
    <rect x={-tag_width / 2.0} y={-tag_height / 2.0} width={tag_width} height={tag_height} rx="11"/>
    <text y="5">children()</text>
  </Pin>
}

view Pin(at: Int, spot: Point, scale: F64, children: view(), ...g) {
  <g
    role="presentation"
    transform="{layout.move_to(spot)} scale({scale.to_fixed(2)})"
    on.click={viewing.select(at)}
    ...
  >
    children()
  </g>
}
