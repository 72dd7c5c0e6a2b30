import ./beam { Beam }
import ./helpers { find, sound, sound_except }

expect [load_percent(500, 1000), load_percent(1000, 1000), load_percent(1001, 1000)]
  == [50, 100, 101]

expect load_percent(0, 0) == 0 and load_percent(1, 0) == 999

expect [49, 50, 74, 75, 89, 90, 100, 101].map(percent => Int(band(percent)))
  == [0, 1, 1, 2, 2, 3, 3, 4]

test "loads are for the coal train, even while a local is next" {
  game = sound()
  at = find(game, "Top 5")
  coal = loading.peak_forces(game.design.frame, game.strengths, trains.numbered(1, 3))
  expect loads(game)[at].force == coal[at] and coal[at] > game.forces[at]
}

test "a corroded brace hands its load to beams that meet the corners of its panel" {
  game = sound_except("Brace 3b", Beam(3000, :rusty))
  at = find(game, "Brace 3b")
  found = handover(game, at)
  expect found.shed > 50 and found.shed == loads(sound())[at].force - loads(game)[at].force
  expect found.takers.size == 3
  corners = [2, 3, 11, 12]
  for taker in found.takers {
    member = game.design.frame.members[taker.at]
    expect corners.has(member.from) or corners.has(member.to)
    expect taker.extra_force == loads(game)[taker.at].force - loads(sound())[taker.at].force
  }
}

test "a beam that nothing can help keeps its whole load on half the steel" {
  game = sound_except("Top 1", Beam(5000, :rusty))
  at = find(game, "Top 1")
  expect handover(game, at) == Handover { shed: 0, takers: [] }
  expect loads(game)[at].percent.ceil_div(2) == loads(sound())[at].percent
}
