// The steelwork.
import ../rules/frame { Point }
import ../rules/survey
import ../session
import ../viewing
import ./girder { Girder }
import ./layout
import ./motion

live plan = session.play.game.design

pub view Steelwork() {
  for at in 0..@plan.frame.members.size { <Member at={at}/> }
  for i, joint in motion.joints key i { <Gusset at={joint}/> }
}

view Member(at: Int) {
  live member = @plan.frame.members[at]
  live length = @plan.frame.length(@member) * layout.units_per_meter
  live width = girder.width_for(@plan.strengths[at])

  <g
    class="member {tint(at)}"
    class.missing={session.play.game.beams[at].steel == 0}
    style.--glow="{glow(at)}%"
    role="button"
    tabindex="0"
    aria-label={@member.name}
    aria-pressed={viewing.selected == at}
    transform={layout.lay_along(motion.joints[@member.from], motion.joints[@member.to])}
    on.click={viewing.select(at)}
    on.keydown.enter={viewing.select(at)}
    on.keydown.space.prevent={viewing.select(at)}
  >
    <rect class="halo" y={-@width / 2.0 - 7.0} width={@length} height={@width + 14.0} rx="10"/>
    <Girder beam={session.play.game.beams[at]} length={@length} full_width={@width} pattern={at}/>
  </g>
}

fn tint(at: Int) -> HtmlName {
  match viewing.lens {
    :paintwork => "untinted"
    :load => "band-{survey.band(session.loads[at].percent).name}"
    :forces => if motion.forces[at] >= 0.0 { "pulled" } else { "squeezed" }
  }
}

// How strongly a beam shows its color. The square root lets a light train's forces show.
fn glow(at: Int) -> Int {
  if viewing.lens != :forces { return 100 }

  share = motion.forces[at].abs() / F64(max(1, session.play.game.strengths[at]))
  (125.0 * share.sqrt()).to_int_clamped(0, 100)
}

view Gusset(at: Point) {
  <g class="gusset" transform={layout.move_to(at)}>
    <circle r="12"/>
    <circle class="rivets" r="7" pathLength="6"/>
  </g>
}
