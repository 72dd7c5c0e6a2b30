// A slow model of the forces, which shares no code with statics.stet, linear.stet or loading.stet.
//
// They find how far the joints move. This works the other way: of all the sets of forces that
// balance at the joints, it finds the one that stores the least energy, which is the one that a
// real frame takes. Its supports are rigid, and a missing member is simply left out.
import ./frame { Frame }
import ./trains { Train }

const nearly_zero = 1.0e-9

// Each member's greatest pull or squeeze as the train crosses. It's none if the frame would fall.
pub fn peaks(frame: Frame, strengths: [Int], train: Train) -> List<F64>? {
  var found = List.filled(strengths.size, 0.0)
  for step in 0..=2 * frame.deck_joints + train.vehicles.size {
    for i, force in try forces(frame, strengths, deck_loads(frame, train, step)) {
      found[i] = max(found[i], force.abs())
    }
  }

  found
}

// The bridge's own weight and the train's. A vehicle is on a joint, or halfway between two.
pub fn deck_loads(frame: Frame, train: Train, step: Int) -> List<F64> {
  var loads = List.filled(frame.deck_joints, 120.0)
  for place, tonnes in train.vehicles {
    halves = step - place
    if halves < 0 or halves > 2 * (loads.size - 1) { continue }
    for joint in [halves / 2, (halves + 1) / 2] { loads[joint] += F64(tonnes) * 9.81 / 2.0 }
  }

  loads
}

// Each member's pull. It's none if no forces can balance the loads.
pub fn forces(frame: Frame, strengths: [Int], loads: [F64]) -> List<F64>? {
  balanced = try solve(balance_equations(frame, strengths, loads))
  gives = List.filled_by(strengths.size, i => {
    (east, up) = span(frame, frame.members[i].from, frame.members[i].to)
    if strengths[i] == 0 { 0.0 } else { east.hypot(up) / F64(strengths[i]) }
  })

  // The energy is least when adding a little of any free set wouldn't change it.
  amounts = try solve(balanced.free_sets.map(set => {
    balanced.free_sets.map(other => work(gives, set, other)) + [-work(gives, set, balanced.one)]
  }))

  var best = balanced.one
  for k, set in balanced.free_sets {
    for i, force in set { best[i] += amounts.one[k] * force }
  }

  best
}

// The work that one set of forces does through the stretches that another causes.
fn work(gives: [F64], one: [F64], other: [F64]) -> F64 {
  List.filled_by(gives.size, i => one[i] * gives[i] * other[i]).sum()
}

fn span(frame: Frame, near: Int, far: Int) -> (F64, F64) {
  (here, there) = (frame.joints[near].at, frame.joints[far].at)
  (there.x - here.x, there.y - here.y)
}

// There's an equation for each way that a joint could move, and an unknown for each member.
fn balance_equations(frame: Frame, strengths: [Int], loads: [F64]) -> List<List<F64>> {
  var equations = List<List<F64>>()
  for near, joint in frame.joints {
    var eastward = List.filled(strengths.size, 0.0), upward = List.filled(strengths.size, 0.0)
    for i, member in frame.members {
      if strengths[i] == 0 or (member.from != near and member.to != near) { continue }
      (east, up) = span(frame, near, if member.from == near { member.to } else { member.from })
      (eastward[i], upward[i]) = (east / east.hypot(up), up / east.hypot(up))
    }

    if joint.support != :pin { equations.push(eastward + [0.0]) }
    if joint.support == :free { equations.push(upward + [loads.get(near) else 0.0]) }
  }

  equations
}

// Every answer is `one`, plus any amount of each of the `free_sets`.
data Answers { one: List<F64>, free_sets: List<List<F64>> }

// Each row has an equation's factors, and then its right side. It's none if they can't all be met.
fn solve(take rows: List<List<F64>>) -> Answers? {
  if rows.is_empty() { return Answers { one: [], free_sets: [] } }

  unknowns = rows[0].size - 1
  pivots = eliminate(edit rows, unknowns)
  if rows[pivots.size..].any(row => row[unknowns].abs() > nearly_zero) { return none }

  var answers = Answers { one: List.filled(unknowns, 0.0), free_sets: [] }
  for row, pivot in pivots { answers.one[pivot] = rows[row][unknowns] }
  for free in 0..unknowns {
    if pivots.has(free) { continue }
    var set = List.filled(unknowns, 0.0)
    set[free] = 1.0
    for row, pivot in pivots { set[pivot] = -rows[row][free] }
    answers.free_sets.push(set)
  }

  answers
}

// Gauss-Jordan elimination. It returns the unknown that each of the first rows is solved for.
fn eliminate(edit rows: List<List<F64>>, unknowns: Int) -> List<Int> {
  var pivots = List<Int>()
  for column in 0..unknowns {
    next = pivots.size
    if next == rows.size { break }
    for row in next + 1..rows.size {
      if rows[row][column].abs() > rows[next][column].abs() { rows.swap(row, next) }
    }

    factor = rows[next][column]
    if factor.abs() < nearly_zero { continue }
    unit = rows[next].map(value => value / factor)
    for edit row in rows {
      times = row[column]
      if times == 0.0 { continue }
      for i, value in unit { row[i] -= times * value }
    }

    rows[next] = unit
    pivots.push(column)
  }

  pivots
}
