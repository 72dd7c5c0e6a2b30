test "each form has the members that it should" {
  counts = [4, 1, 2, 3].map(seed => Design(seed).frame.members.size)
  expect counts == [46, 40, 43, 43]
}

test "no two members share a name" (seed: Seed) {
  names = Design(seed).frame.members.map(member => member.name)
  expect Set.of(names).size == names.size
}

test "a new bridge carries its first coal train with room to spare" (seed: Seed) {
  design = Design(seed)
  for i, peak in loading.peak_forces(design.frame, design.strengths, trains.numbered(seed, 3)) {
    expect peak * 100 <= design.strengths[i] * 70
  }
}

test "each member is named for its kind" (seed: Seed) {
  for member in Design(seed).frame.members {
    expect member.name.lower_ascii().starts_with("{member.kind.name} ")
  }
}
