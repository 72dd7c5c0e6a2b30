// A slow model of the forces, which shares no code with statics.stet or loading.stet.
//
// They find how far the joints move. This works the other way: of all the sets of forces that
// balance at the joints, it finds the one that stores the least energy, which is the one that a
// real frame takes. The missing members are all taken to be of one size, and their energy counts
// before any of the steel's, so they get only what the steel can't balance.
import ./frame { Frame }
import ./trains { Train }

const nearly_zero = 1.0e-9

// Each member's greatest pull or squeeze as the train crosses.
pub fn peaks(frame: Frame, strengths: [Int], train: Train) -> List<F64> {
  var found = List.filled(strengths.size, 0.0)
  for step in 0..=2 * frame.deck_joints + train.vehicles.size {
    for i, force in forces(frame, strengths, deck_loads(frame, train, step)) {
      found[i] = max(found[i], force.abs())
    }
  }

  found
}

// The bridge's own weight and the train's. A vehicle is on a joint, or halfway between two.
pub fn deck_loads(frame: Frame, train: Train, step: Int) -> List<F64> {
  var loads = List.filled(frame.deck_joints, 120.0)
  for place, tonnes in train.vehicles {
    halves = step - place
    if halves < 0 or halves > 2 * (loads.size - 1) { continue }
    for joint in [halves / 2, (halves + 1) / 2] { loads[joint] += F64(tonnes) * 9.81 / 2.0 }
  }

  loads
}

// Each member's pull.
pub fn forces(frame: Frame, strengths: [Int], loads: [F64]) -> List<F64> {
  var steel = List<Int>(), gaps = List<Int>()
  var steel_gives = List.filled(strengths.size, 0.0), gap_gives = List.filled(strengths.size, 0.0)
  for i, member in frame.members {
    (east, up) = span(frame, member.from, member.to)
    if strengths[i] > 0 {
      steel.push(i)
      steel_gives[i] = east.hypot(up) / F64(strengths[i])
    } else {
      gaps.push(i)
      gap_gives[i] = east.hypot(up)
    }
  }

  // The steel is solved for first, so its free sets put no force in a gap.
  balanced = solve(balance_equations(frame, loads), steel + gaps)

  // The second round takes out the first one's rounding.
  var best = balanced.one
  for _ in 0..2 {
    best = least_energy(gap_gives, best, balanced.free_sets_of(gaps))
    best = least_energy(steel_gives, best, balanced.free_sets_of(steel))
  }

  best
}

// The energy is least when adding a little of any free set wouldn't change it.
fn least_energy(gives: [F64], take best: List<F64>, free_sets: [List<F64>]) -> List<F64> {
  equations = free_sets.map(set => {
    free_sets.map(other => work(gives, set, other)) + [-work(gives, set, best)]
  })

  amounts = solve(equations, List.filled_by(free_sets.size, k => Int(k)))
  for k, set in free_sets {
    for i, force in set { best[i] += amounts.one[k] * force }
  }

  best
}

// The work that one set of forces does through the stretches that another causes.
fn work(gives: [F64], one: [F64], other: [F64]) -> F64 {
  List.filled_by(gives.size, i => one[i] * gives[i] * other[i]).sum()
}

fn span(frame: Frame, near: Int, far: Int) -> (F64, F64) {
  (here, there) = (frame.joints[near].at, frame.joints[far].at)
  (there.x - here.x, there.y - here.y)
}

// There's an equation for each way that a joint could move, and an unknown for each member.
fn balance_equations(frame: Frame, loads: [F64]) -> List<List<F64>> {
  unknowns = frame.members.size
  var equations = List<List<F64>>()
  for near, joint in frame.joints {
    var eastward = List.filled(unknowns, 0.0), upward = List.filled(unknowns, 0.0)
    for i, member in frame.members {
      if member.from != near and member.to != near { continue }
      (east, up) = span(frame, near, if member.from == near { member.to } else { member.from })
      (eastward[i], upward[i]) = (east / east.hypot(up), up / east.hypot(up))
    }

    if joint.support != :pin { equations.push(eastward + [0.0]) }
    if joint.support == :free { equations.push(upward + [loads.get(near) else 0.0]) }
  }

  equations
}

// Every answer is `one`, plus any amount of each of the `free_sets`. There's a set for each unknown
// that the equations leave free.
data Answers { one: List<F64>, free_sets: Map<Int, List<F64>> = Map() }

fn Answers.free_sets_of(self, unknowns: [Int]) -> List<List<F64>> {
  unknowns.filter_map(unknown => @free_sets.get(unknown))
}

// Each row has an equation's factors, and then its right side. `order` has all of the unknowns, and
// the later ones are left free where there's a choice.
fn solve(take rows: List<List<F64>>, order: [Int]) -> Answers {
  unknowns = order.size
  pivots = eliminate(edit rows, order)
  if pivots.size < rows.size { panic("the frame would fall even with all of its members") }

  var answers = Answers { one: List.filled(unknowns, 0.0) }
  for row, pivot in pivots { answers.one[pivot] = rows[row][unknowns] }
  for free in 0..unknowns {
    if pivots.has(free) { continue }
    var set = List.filled(unknowns, 0.0)
    set[free] = 1.0
    for row, pivot in pivots { set[pivot] = -rows[row][free] }
    answers.free_sets[free] = set
  }

  answers
}

// Gauss-Jordan elimination. It returns the unknown that each of the first rows is solved for.
fn eliminate(edit rows: List<List<F64>>, order: [Int]) -> List<Int> {
  var pivots = List<Int>()
  for column in order {
    next = pivots.size
    if next == rows.size { break }
    for row in next + 1..rows.size {
      if rows[row][column].abs() > rows[next][column].abs() { rows.swap(row, next) }
    }

    factor = rows[next][column]
    if factor.abs() < nearly_zero { continue }
    unit = rows[next].map(value => value / factor)
    for edit row in rows {
      times = row[column]
      if times == 0.0 { continue }
      for i, value in unit { row[i] -= times * value }
    }

    rows[next] = unit
    pivots.push(column)
  }

  pivots
}
