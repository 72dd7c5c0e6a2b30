// The crews, who hang from their beams in cradles and otherwise wait in the barge.
import ../clock
import ../rules/crews { Crew }
import ../rules/frame { Point }
import ../session
import ./layout

const mooring = Point { x: 905.0, y: 493.0 }

pub view Crews() {
  for crew in Crew.all { <Cradle crew={crew}/> }
  <g class="barge" transform={layout.move_to(mooring)}>
    <path class="hull" d="M-100 -2 H84 L74 22 H-86Z"/>
    <path class="waterline" d="M-97 4 H81"/>
  </g>
}

view Cradle(crew: Crew) {
  live at = session.play.game.place_of(crew)
  live spot = @at.map(under_beam)
    else Point { ..mooring, x: mooring.x + 52.0 * F64(Int(crew)) - 58.0 }
  live is_working = @at is some(at) and session.play.game.activity(at)?.is_work == true

  <g
    class="cradle {crew.trade.name} crew-{crew.name}"
    class.aloft={@at is not none}
    class.working={@is_working and clock.is_running}
    style.translate="{@spot.x.round()}px {@spot.y.round()}px"
  >
    <path class="ropes" d="M-23 0 V-20 L0 -44 L23 -20 V0"/>
    <g transform="translate(-11 0)"><Worker crew={crew}/></g>
    <g transform="translate(11 0) scale(-1 1)"><Worker crew={crew}/></g>
    <rect class="plank" x="-26" y="-1" width="52" height="6" rx="1"/>
  </g>
}

fn under_beam(at: Int) -> Point {
  hook = layout.along(session.play.game.design.frame, at, 0.5)
  Point { ..hook, y: hook.y + 44.0 }
}

view Worker(crew: Crew) {
  <g class="arm">
    <path class="sleeve" d="M0 -17 L8 -25"/>
    <path
      class="tool"
      d={
        if crew.trade == :painters {
          "M7 -25 l-2 -10 h7Z"
        } else {
          "M7 -24 v-7 h-4 v-4 h10 v4 h-4 v7Z"
        }
      }
    />
  </g>
  <path class="overalls" d="M-5 0 V-16 q0 -4 5 -4 t5 4 V0 H1 V-7 H-1 V0Z"/>
  <circle class="face" cy="-24" r="4.5"/>
  <path class="overalls" d="M-5 -25 a5 5 0 0 1 10 0 h2Z"/>
}
