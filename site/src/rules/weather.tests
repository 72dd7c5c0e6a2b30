fn hours_of(kind: Weather, seed: Int, from: Int, hours: Size) -> Int {
  List.filled_by(hours, i => at(seed, from + i)).count(found => found == kind)
}

test "the first twelve hours are fair, and then it rains" (seed: u16) {
  expect hours_of(:fair, seed, 0, 12) == 12
  expect at(seed, 12) == :shower
}

test "every spell has a shower of two or three hours" (seed: u16, spell: u8) {
  expect 2 <= hours_of(:shower, seed, Int(spell) * 16, 16) <= 3
}

test "there's no gale in the first spell, and one in each from the thirteenth" (seed: u16) {
  expect hours_of(:gale, seed, 0, 16) == 0
  expect hours_of(:gale, seed, 12 * 16, 48) == 12
}
