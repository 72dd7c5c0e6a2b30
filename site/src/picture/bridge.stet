// The steelwork.
import ../rules/frame { Point }
import ../session
import ./girder { Girder }
import ./layout

live plan = session.current.design
live joints = @plan.frame.joints.map(joint => layout.place(joint.at))

pub view Steelwork() {
  for at in 0..@plan.frame.members.size { <Member at={at}/> }
  for i, joint in @joints key i { <Gusset at={joint}/> }
}

view Member(at: Int) {
  live member = @plan.frame.members[at]
  live length = @plan.frame.length(@member) * layout.units_per_meter

  <g class="member" transform={layout.lay_along(@joints[@member.from], @joints[@member.to])}>
    <Girder
      beam={session.current.beams[at]}
      length={@length}
      full_width={girder.width_for(@plan.strengths[at])}
      pattern={at}
    />
  </g>
}

view Gusset(at: Point) {
  <g class="gusset" transform={layout.move_to(at)}>
    <circle r="12"/>
    <circle class="rivets" r="7" pathLength="6"/>
  </g>
}
