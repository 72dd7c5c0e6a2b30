// The state in which the last foreman left a bridge.
import random
import ./beam { Beam, Steel, full_steel }
import ./design { Design }
import ./loading
import ./surface
import ./trains
import ./weather

// A new player has a day's grace. Even with no work done, its last coal train leaves a margin.
const grace_hours = 24
const last_train_of_grace = 7
const most_percent = 92

// Several thin beams can happen to hand their loads to one neighbor, and then the neglect is eased.
pub fn first_beams(design: Design) -> List<Beam> {
  for severity in [100, 80, 60, 40, 20] {
    beams = neglected(design, severity)
    if has_grace(design, beams) { return beams }
  }

  neglected(design, 0)
}

fn has_grace(design: Design, beams: [Beam]) -> Bool {
  strengths = List.filled_by(beams.size, i => strength_after_grace(design, i, beams[i]))
  train = trains.numbered(design.seed, last_train_of_grace)
  for i, peak in loading.peak_forces(design.frame, strengths, train) {
    if peak * 100 > strengths[i] * most_percent { return false }
  }

  true
}

fn strength_after_grace(design: Design, at: Int, start: Beam) -> Int {
  var beam = start
  for hour in 0..grace_hours {
    beam = beam.after_hour(design.exposures[at], weather.at(design.seed, hour))
  }

  beam.strength(design.strengths[at])
}

// A third of the beams are rusty. The less a beam has to carry, the longer it may have been left,
// so the ugliest patches are seldom the urgent ones.
fn neglected(design: Design, severity: Int) -> List<Beam> {
  var rng = random.new(-design.seed), beams = List<Beam>()
  train = trains.first_coal_train(design.seed)
  for i, peak in loading.peak_forces(design.frame, design.strengths, train) {
    margin = max(0, full_steel - peak * full_steel / design.strengths[i]) * severity / 100
    beams.push(if rng.below(3) == 0 { rusty(margin, edit rng) } else { painted(margin, edit rng) })
  }

  beams
}

fn rusty(margin: Int, edit rng: random.Rng) -> Beam {
  Beam(Steel(full_steel - margin * rng.between(25, 70) / 100), :rusty)
}

fn painted(margin: Int, edit rng: random.Rng) -> Beam {
  life = u16(rng.between(200, surface.paint_life))
  Beam(Steel(full_steel - margin * rng.between(0, 20) / 100), :painted(life))
}
