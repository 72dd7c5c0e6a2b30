// Works out how a frame shares a load among its members, by the direct stiffness method. A frame
// with more members than it needs sends more of the load through the stiffer ones, and that's how a
// thinned beam hands its share to those around it.
import ./frame { Frame, Member, Point }
import ./linear

// Steel stretches by one part in this many at its working limit.
const stiffness_per_strength = 1400.0

// A missing member keeps a trace of stiffness, so that the equations always have an answer. If the
// frame can stand without it, its force comes out as nothing. If it can't, its force stays large.
// With much more, it props up a frame that's near to falling. At 1.0e-11, rounding can swallow it.
const least_strength = 1.0e-8

// Supports are springs that are too stiff to move.
const support_stiffness = 1.0e18

// Each joint has two freedoms: east at twice its position, and up at the next. A member stretches
// by the sum of each `share` times the movement in that freedom.
type Spring { stiffness: F64, shares: List<(Int, F64)> }

pub type Solver { springs: List<Spring>, equations: linear.Factored, joint_count: Size }

// `forces` has each member's pull in kilonewtons, which is negative for a squeeze. `movements` has
// how far each joint moves.
pub data Response { forces: List<F64>, movements: List<Point> }

// `strengths` has what each member can bear in kilonewtons, which is in proportion to its steel.
pub fn Solver.new(frame: Frame, strengths: [Int]) -> Solver {
  springs =
    List.filled_by(frame.members.size, i => spring_for(frame, frame.members[i], strengths[i]))
  equations = linear.factor(stiffness_matrix(frame, springs))
  Solver { springs, equations, joint_count: frame.joints.size }
}

// `loads` has the kilonewtons that press down on each of the first joints.
pub fn Solver.respond(self, loads: [F64]) -> Response {
  var pushes = List.filled(2 * @joint_count, 0.0)
  for joint, load in loads { pushes[2 * joint + 1] = -load }

  moved = @equations.solve(pushes)
  Response {
    forces: @springs.map(spring => spring.force(moved)),
    movements: List.filled_by(@joint_count, i => Point { x: moved[2 * i], y: moved[2 * i + 1] }),
  }
}

fn Spring.force(self, moved: [F64]) -> F64 {
  @stiffness * @shares.sum(((freedom, share)) => share * moved[freedom])
}

fn spring_for(frame: Frame, member: Member, strength: Int) -> Spring {
  (from, to) = (frame.joints[member.from].at, frame.joints[member.to].at)
  length = from.distance(to)
  (east, up) = ((to.x - from.x) / length, (to.y - from.y) / length)
  (start, end) = (2 * member.from, 2 * member.to)
  Spring {
    stiffness: max(F64(strength), least_strength) * stiffness_per_strength / length,
    shares: [(start, -east), (start + 1, -up), (end, east), (end + 1, up)],
  }
}

fn stiffness_matrix(frame: Frame, springs: [Spring]) -> List<List<F64>> {
  freedoms = 2 * frame.joints.size
  var matrix = List.filled(freedoms, List.filled(freedoms, 0.0))
  for spring in springs {
    for (row, row_share) in spring.shares {
      for (column, column_share) in spring.shares {
        matrix[row][column] += spring.stiffness * row_share * column_share
      }
    }
  }

  for i, joint in frame.joints {
    if joint.support == :pin { matrix[2 * i][2 * i] += support_stiffness }
    if joint.support != :free { matrix[2 * i + 1][2 * i + 1] += support_stiffness }
  }

  matrix
}
