// Checks how generated bridges share their load, against the model in least_work.tests.
import random
import ./beam { Beam }
import ./design { Design, Seed }
import ./game { Game }
import ./helpers { pass }
import ./least_work
import ./loading
import ./statics { Solver }
import ./trains

// In kilonewtons, where forces run to thousands.
const tolerance = 0.01

test "a corroded bridge shares its load as the model does" (seed: Seed, rust: u16, step: u8) {
  (design, train) = (Design(seed), trains.numbered(seed, rust % 200))
  var rng = random.new(rust)
  strengths = design.strengths.map(strength => strength * (1 + rng.below(100)) / 100)

  loads = least_work.deck_loads(design.frame, train, step % 26)
  expected = least_work.forces(design.frame, strengths, loads) else panic("the bridge fell")
  solver = Solver(design.frame, strengths)
  for i, force in loading.forces_at(design.frame, solver, train, F64(step % 26)) {
    expect (force - expected[i]).abs() <= tolerance
  }
}

// The game rounds its forces. If the frame would fall, it has to find some beam overloaded.
fn expect_model_forces(game: Game) {
  peaks = least_work.peaks(game.design.frame, game.strengths, game.train()) else {
    expect not game.overloaded().is_empty()
    return
  }

  for i, peak in peaks { expect (F64(game.forces[i]) - peak).abs() <= 0.5 + tolerance }
}

test "with any one beam cut out of any form, the signal goes by the model's forces" {
  start = Game(each(1, 2, 3, 4))
  for at in start.positions() {
    var game = copy start
    game.send(at, :replace)
    pass(edit game, 1)
    expect_model_forces(game)
  }
}

test "the signal goes by the model's forces all through a game" (seed: Seed, luck: u16) {
  var game = Game(seed), rng = random.new(luck)
  while game.line != :closed {
    at = rng.below(game.beams.size)
    if game.refusal(at, :replace) is none { game.send(at, :replace) }
    pass(edit game, 1 + rng.below(12))
    expect_model_forces(game)
  }
}

fn with_gaps(seed: Seed, luck: Int) -> Game {
  design = Design(seed)
  var beams = List.filled(design.strengths.size, Beam(10_000, :rusty)), rng = random.new(luck)
  for _ in 0..2 + rng.below(7) { beams[rng.below(beams.size)] = Beam(0, :rusty) }
  Game.of(design, beams)
}

test "with several beams rusted through, the signal goes by the model's forces" (
  seed: Seed,
  luck: u16,
) {
  expect_model_forces(with_gaps(seed, luck))
}

test "missing beams take no load off a frame that can barely stand" {
  expect_model_forces(with_gaps(3, 20))
}

// Few frames are close to falling, so it takes many to be sure of meeting some.
test "a thousand bridges with gaps all have the model's forces" {
  set_time_limit(120s)
  for seed in 1..=1000 { expect_model_forces(with_gaps(seed, seed)) }
}

// If the model let every frame with a gap fall, the tests above would compare little.
test "the model's bowstring falls only without one of the four beams at its ends" {
  game = Game(1)
  needed = game.positions().filter(at => {
    var strengths = copy game.strengths
    strengths[at] = 0
    least_work.peaks(game.design.frame, strengths, game.train()) is none
  })

  expect needed.map(at => game.name_of(at)) == ["Deck 1", "Top 1", "Deck 9", "Top 9"]
}
