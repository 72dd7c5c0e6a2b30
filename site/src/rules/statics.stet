// Works out how a frame shares a load among its members. A frame with more members than it needs
// sends more of the load through the stiffer ones, and that's how a thinned beam hands its share to
// those around it.
//
// It finds the frame's modes, which are ways for it to change shape that don't affect each other.
// So each gives under a load as if it were the only one, and their forces add up.
//
// A mode is a bend if it stretches some steel, and otherwise a fall. The missing members get the
// forces that would stop the falls, and no others. They share them as if all were of one size.
import ./frame { Frame, Point }

// Steel stretches by one part in this many at its working limit.
const stiffness_per_strength = 1400.0

// A stretch is only rounding if it's less than this share of the movement that caused it.
const least_stretch = 1.0e-11

// Each joint has two `moves`: east at twice its position, and up at the next. Each member has a
// stretch. All are in meters.
type Shape { moves: List<F64>, stretches: List<F64> }

// `forces` has the pulls with which the members resist the shape, and `work` is what they do
// through its stretches.
type Mode { shape: Shape, forces: List<F64>, work: F64 }

// For each joint of the deck, `influences` has the members' forces under one kilonewton there.
pub type Solver { bends: List<Mode>, influences: List<List<F64>>, joints: Size, members: Size }

// `strengths` has what each member can bear in kilonewtons, which is in proportion to its steel.
pub fn Solver.new(frame: Frame, strengths: [Int]) -> Solver {
  steel = stiffnesses(frame, strengths)
  gaps = stiffnesses(frame, strengths.map(strength => if strength == 0 { 1 } else { 0 }))

  var bends = List<Mode>(), falls = List<Mode>()
  for nudge in take nudges(frame) {
    var shape = nudge
    shape.separate_from(bends)
    if shape.stretches_any(steel) {
      bends.push(Mode(shape, steel))
    } else {
      shape.separate_from(falls)
      falls.push(Mode(shape, gaps))
    }
  }

  // A joint that no steel holds in place then moves along with those around it.
  for edit bend in bends { bend.shape.separate_from(falls) }

  influences = List.filled_by(frame.deck_joints, joint => {
    var forces = List.filled(steel.size, 0.0)
    if frame.joints[joint].support != :free { return forces }
    take_up_load(edit forces, falls, joint)
    take_up_load(edit forces, bends, joint)
    forces
  })

  Solver { bends, influences, joints: frame.joints.size, members: steel.size }
}

// With one kilonewton on a joint, each mode takes up what the forces so far leave unbalanced. The
// last goes first, so that the earlier ones mend what rounding has left of them in it.
fn take_up_load(edit forces: [F64], modes: [Mode], joint: Int) {
  for mode in reverse modes {
    unbalanced = mode.shape.drop_at(joint) - dot(forces, mode.shape.stretches)
    add(edit forces, unbalanced / mode.work, mode.forces)
  }
}

// Each member's pull in kilonewtons, which is negative for a squeeze. `loads` has the kilonewtons
// that press down on each joint of the deck.
pub fn Solver.forces(self, loads: [F64]) -> List<F64> {
  var forces = List.filled(@members, 0.0)
  for joint, load in loads { add(edit forces, load, @influences[joint]) }
  forces
}

// How far each joint moves as the steel gives. A fall has no end, so it's left out.
pub fn Solver.movements(self, loads: [F64]) -> List<Point> {
  var moves = List.filled(2 * @joints, 0.0)
  for bend in @bends {
    var push = 0.0
    for joint, load in loads { push += load * bend.shape.drop_at(joint) }
    add(edit moves, push / bend.work, bend.shape.moves)
  }

  List.filled_by(@joints, i => Point { x: moves[2 * i], y: moves[2 * i + 1] })
}

fn stiffnesses(frame: Frame, strengths: [Int]) -> List<F64> {
  List.filled_by(frame.members.size, i => {
    F64(strengths[i]) * stiffness_per_strength / frame.length(frame.members[i])
  })
}

// Each way to move one joint by a meter, east or up, that its support allows. They go from west
// to east, since each then overlaps only the last few modes.
fn nudges(frame: Frame) -> List<Shape> {
  var shapes = List<Shape>()
  positions = List.filled_by(frame.joints.size, i => i)
  for i in positions.sorted_by(i => frame.joints[i].at.x) {
    joint = frame.joints[i]
    if joint.support != :pin { shapes.push(nudged(frame, i, Point { x: 1.0 })) }
    if joint.support == :free { shapes.push(nudged(frame, i, Point { y: 1.0 })) }
  }

  shapes
}

fn nudged(frame: Frame, joint: Int, move: Point) -> Shape {
  var moves = List.filled(2 * frame.joints.size, 0.0)
  (moves[2 * joint], moves[2 * joint + 1]) = (move.x, move.y)
  stretches = frame.members.map(member => {
    if member.from != joint and member.to != joint { return 0.0 }
    near = frame.joints[joint].at
    far = frame.joints[if member.from == joint { member.to } else { member.from }].at
    (move.x * (near.x - far.x) + move.y * (near.y - far.y)) / near.distance(far)
  })

  Shape { moves, stretches }
}

// Takes out as much of each mode as leaves its forces doing no work through this shape.
fn Shape.separate_from(edit self, modes: [Mode]) {
  var stretched = List<Int>()
  for i, stretch in @stretches {
    if stretch != 0.0 { stretched.push(i) }
  }

  // Most of the earlier modes don't reach this shape, and skipping them saves time.
  first = modes.find_where(mode => stretched.any(i => mode.forces[i] != 0.0)) else return
  for mode in modes[first..] {
    overlap = dot(mode.forces, @stretches) / mode.work
    add(edit @moves, -overlap, mode.shape.moves)
    add(edit @stretches, -overlap, mode.shape.stretches)
  }
}

fn Shape.stretches_any(self, stiffness: [F64]) -> Bool {
  rounding = least_stretch * dot(@moves, @moves).sqrt()
  for i, stretch in @stretches {
    if stiffness[i] > 0.0 and stretch.abs() > rounding { return true }
  }

  false
}

fn Shape.drop_at(self, joint: Int) -> F64 { -@moves[2 * joint + 1] }

fn Mode.new(take shape: Shape, stiffness: [F64]) -> Mode {
  forces = List.filled_by(stiffness.size, i => stiffness[i] * shape.stretches[i])
  work = dot(forces, shape.stretches)
  Mode { shape, forces, work }
}

fn dot(one: [F64], other: [F64]) -> F64 {
  var total = 0.0
  for i in 0..one.size { total += one[i] * other[i] }
  total
}

fn add(edit totals: [F64], times: F64, values: [F64]) {
  if times == 0.0 { return }
  for i in 0..values.size { totals[i] += times * values[i] }
}
