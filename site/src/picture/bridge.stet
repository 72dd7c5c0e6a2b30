// The steelwork.
import ../rules/frame { Point }
import ../session
import ./girder { Girder }
import ./layout
import ./motion

live plan = session.current.design

pub view Steelwork() {
  for at in 0..@plan.frame.members.size { <Member at={at}/> }
  for i, joint in motion.joints key i { <Gusset at={joint}/> }
}

view Member(at: Int) {
  live member = @plan.frame.members[at]
  live length = @plan.frame.length(@member) * layout.units_per_meter

  <g
    class="member"
    transform={layout.lay_along(motion.joints[@member.from], motion.joints[@member.to])}
  >
    <Girder
      beam={session.current.beams[at]}
      length={@length}
      full_width={girder.width_for(@plan.strengths[at])}
      pattern={at}
    />
  </g>
}

view Gusset(at: Point) {
  <g class="gusset" transform={layout.move_to(at)}>
    <circle r="12"/>
    <circle class="rivets" r="7" pathLength="6"/>
  </g>
}
