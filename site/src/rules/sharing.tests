// Checks how generated bridges share their load, against the model in least_work.tests.
import random
import ./beam { Beam }
import ./design { Design, Seed }
import ./game { Game }
import ./helpers { pass }
import ./least_work
import ./loading
import ./statics { Solver }
import ./survey
import ./trains { Train }

// In kilonewtons, where forces run to thousands.
const tolerance = 0.01

// Compares the forces before they're rounded, and returns the model's.
fn expect_model_step(design: Design, strengths: [Int], train: Train, step: Int) -> List<F64> {
  loads = least_work.deck_loads(design.frame, train, step)
  expected = least_work.forces(design.frame, strengths, loads)
  solver = Solver(design.frame, strengths)
  for i, force in loading.forces_at(design.frame, solver, train, F64(step)) {
    expect (force - expected[i]).abs() <= tolerance
  }

  expected
}

test "a corroded bridge shares its load as the model does" (seed: Seed, rust: u16, step: u8) {
  (design, train) = (Design(seed), trains.numbered(seed, rust % 200))
  var rng = random.new(rust)
  strengths = design.strengths.map(strength => strength * (1 + rng.below(100)) / 100)
  _ = expect_model_step(design, strengths, train, step % 26)
}

fn expect_rounded(shown: Int, force: F64) { expect (F64(shown) - force).abs() <= 0.5 + tolerance }

fn would_fall(strengths: [Int], forces: [F64]) -> Bool {
  for i, force in forces {
    if strengths[i] == 0 and force.abs() > 1.0e-6 { return true }
  }

  false
}

// If the frame would fall, the game has to find some beam overloaded.
fn expect_model_forces(game: Game) {
  peaks = least_work.peaks(game.design.frame, game.strengths, game.train())
  if would_fall(game.strengths, peaks) { expect not game.overloaded().is_empty() }
  for i, peak in peaks { expect_rounded(game.forces[i], peak) }
}

test "with any one beam cut out of any form, the signal goes by the model's forces" {
  start = Game(each(1, 2, 3, 4))
  for at in start.positions() {
    var game = copy start
    game.send(at, :replace)
    pass(edit game, 1)
    expect_model_forces(game)
  }
}

test "the signal goes by the model's forces all through a game" (seed: Seed, luck: u16) {
  var game = Game(seed), rng = random.new(luck)
  while game.line != :closed {
    at = rng.below(game.beams.size)
    if game.refusal(at, :replace) is none { game.send(at, :replace) }
    pass(edit game, 1 + rng.below(12))
    expect_model_forces(game)
  }
}

fn with_gaps(seed: Seed, luck: Int) -> Game {
  design = Design(seed)
  var beams = List.filled(design.strengths.size, Beam(10_000, :rusty)), rng = random.new(luck)
  for _ in 0..2 + rng.below(7) { beams[rng.below(beams.size)] = Beam(0, :rusty) }
  Game.of(design, beams)
}

test "with several beams rusted through, the signal goes by the model's forces" (
  seed: Seed,
  luck: u16,
) {
  expect_model_forces(with_gaps(seed, luck))
}

test "missing beams take no load off a frame that can barely stand" {
  (seed, luck) = each(
    (3, 20),
    (4412, 24_412),
    (9072, 49_072),
    (9087, 9087),
    (3719, 3719),
    (9164, 59_164),
    (9456, 29_456),
  )

  expect_model_forces(with_gaps(Seed(seed), luck))
}

// This was the hardest of a million and a half frames. Its forces reach 17 million kilonewtons.
test "a frame that barely stands on slivers of steel has the model's forces" {
  design = Design(954)
  var strengths = copy design.strengths
  for at in [12, 13, 16, 17, 22, 24] { strengths[at] = 0 }
  for (at, sliver) in [(1, 1), (14, 3), (21, 3), (32, 2), (35, 2), (36, 2), (40, 2)] {
    strengths[at] = sliver
  }

  _ = expect_model_step(design, strengths, trains.numbered(954, 63), 15)
}

// Each beam is cut in turn, and put back if the frame would fall. So this ends with a frame that
// can't spare any, having tried many on both sides of falling.
test "a bridge that's stripped until it barely stands has the model's forces at every cut" (
  seed: Seed,
  luck: u16,
) {
  (design, train) = (Design(seed), trains.numbered(seed, luck % 200))
  var rng = random.new(luck), cuts = List.filled_by(design.strengths.size, at => at)
  var strengths = design.strengths.map(strength => if rng.below(6) == 0 { 1 } else { strength })
  rng.shuffle(edit cuts)
  for at in cuts {
    strength = replace(edit strengths[at], 0)
    forces = expect_model_step(design, strengths, train, rng.below(26))
    if would_fall(strengths, forces) { strengths[at] = strength }
  }
}

test "the forces are the model's however many beams are missing" (seed: Seed, gaps: u64, step: u8) {
  design = Design(seed)
  strengths = List.filled_by(design.strengths.size, i => {
    if (gaps >> i) & 1 == 1 { 0 } else { design.strengths[i] }
  })

  _ = expect_model_step(design, strengths, trains.first_coal_train(seed), step % 26)
}

// Few frames are close to falling, so it takes many to be sure of meeting some.
test "a thousand bridges with gaps all have the model's forces" {
  set_time_limit(120s)
  for seed in 1..=1000 { expect_model_forces(with_gaps(seed, seed)) }
}

// The most that the model asks of each beam, under the next four trains.
fn model_loads(game: Game, strengths: [Int]) -> List<F64> {
  var worst = List.filled(strengths.size, 0.0)
  for ahead in 0..4 {
    train = trains.numbered(game.design.seed, game.carried + ahead)
    for i, peak in least_work.peaks(game.design.frame, strengths, train) {
      worst[i] = max(worst[i], peak)
    }
  }

  worst
}

test "every figure in a beam's panel is the model's, whether or not the frame stands" (
  seed: Seed,
  luck: u16,
  place: u8,
) {
  game = with_gaps(seed, luck)
  (loads, now) = (survey.loads(game), model_loads(game, game.strengths))
  for i, load in loads { expect_rounded(load.force, now[i]) }

  gaps = game.positions().filter(at => game.strengths[at] == 0)
  for at in [gaps[place % gaps.size], place % game.beams.size] {
    var renewed = copy game.strengths
    renewed[at] = game.design.strengths[at]
    (found, if_new) = (survey.handover(game, at), model_loads(game, renewed))
    expect_rounded(loads[at].force + found.shed, if_new[at])
    for taker in found.takers {
      expect_rounded(loads[taker.at].force - taker.extra_force, if_new[taker.at])
    }
  }
}

test "the model's bowstring falls only without one of the four beams at its ends" {
  game = Game(1)
  needed = game.positions().filter(at => {
    var strengths = copy game.strengths
    strengths[at] = 0
    would_fall(strengths, least_work.peaks(game.design.frame, strengths, game.train()))
  })

  expect needed.map(at => game.name_of(at)) == ["Deck 1", "Top 1", "Deck 9", "Top 9"]
}
