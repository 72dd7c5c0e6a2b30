import ./statics { Solver }

test "each form has the members that it should" {
  counts = [4, 1, 2, 3].map(seed => Design(seed).frame.members.size)
  expect counts == [46, 40, 43, 43]
}

test "no two members share a name" (seed: Seed) {
  names = Design(seed).frame.members.map(member => member.name)
  expect Set.of(names).size == names.size
}

test "a new bridge carries its first coal train with room to spare" (seed: Seed) {
  design = Design(seed)
  for i, peak in loading.peak_forces(design.frame, design.strengths, trains.numbered(seed, 3)) {
    expect peak * 100 <= design.strengths[i] * 70
  }
}

// Thins every member by a different amount.
fn corroded(design: Design) -> List<Int> {
  var rng = random.new(design.seed)
  design.strengths.map(strength => strength * (1 + rng.below(100)) / 100)
}

// What's left over at each joint when the members' pulls and the loads are added up.
fn imbalances(frame: Frame, loads: [F64], forces: [F64]) -> List<Point> {
  var totals = List.filled(frame.joints.size, Point {})
  for joint, load in loads { totals[joint].y -= load }
  for i, member in frame.members {
    for (near, far) in [(member.from, member.to), (member.to, member.from)] {
      (here, there) = (frame.joints[near].at, frame.joints[far].at)
      totals[near].x += forces[i] * (there.x - here.x) / here.distance(there)
      totals[near].y += forces[i] * (there.y - here.y) / here.distance(there)
    }
  }

  totals
}

test "the forces balance at every joint of a corroded bridge" (seed: Seed, tenths: u8) {
  design = Design(seed)
  loads = loading.train_loads(design.frame, trains.numbered(seed, 3), F64(tenths) / 10.0)
  forces = Solver(design.frame, corroded(design)).forces(loads)
  for i, left_over in imbalances(design.frame, loads, forces) {
    support = design.frame.joints[i].support
    expect support == :pin or left_over.x.abs() < 0.001
    expect support != :free or left_over.y.abs() < 0.001
  }
}

test "no force between two steps is greater than the peak" (seed: Seed, tenths: u8) {
  (design, train) = (Design(seed), trains.numbered(seed, 3))
  solver = Solver(design.frame, corroded(design))
  peaks = loading.peak_forces(design.frame, corroded(design), train)
  for i, force in loading.forces_at(design.frame, solver, train, F64(tenths) / 10.0) {
    expect force.abs() <= F64(peaks[i]) + 0.5
  }
}

test "the forces can be worked out however many beams are missing" (seed: Seed, gaps: u64) {
  design = Design(seed)
  strengths = List.filled_by(design.strengths.size, i => {
    if (gaps >> i) & 1 == 1 { 0 } else { design.strengths[i] }
  })

  expect loading.peak_forces(design.frame, strengths, trains.numbered(seed, 3)).sum() > 0
}
