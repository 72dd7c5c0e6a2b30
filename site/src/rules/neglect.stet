// The state in which the last foreman left a bridge.
import random
import ./beam { Beam, Steel, full_steel }
import ./design { Design }
import ./loading
import ./surface
import ./trains

// A third of the beams are rusty. The less a beam has to carry, the longer it may have been left,
// so the ugliest patches are seldom the urgent ones.
pub fn first_beams(design: Design) -> List<Beam> {
  var rng = random.new(-design.seed), beams = List<Beam>()
  peaks = loading.peak_forces(design.frame, design.strengths, trains.numbered(design.seed, 3))
  for i, peak in peaks {
    margin = max(0, full_steel - peak * full_steel / design.strengths[i])
    beams.push(if rng.below(3) == 0 { rusty(margin, edit rng) } else { painted(margin, edit rng) })
  }

  beams
}

fn rusty(margin: Int, edit rng: random.Rng) -> Beam {
  Beam(Steel(full_steel - margin * rng.between(25, 70) / 100), :rusty)
}

fn painted(margin: Int, edit rng: random.Rng) -> Beam {
  life = u16(rng.between(200, surface.paint_life))
  Beam(Steel(full_steel - margin * rng.between(0, 20) / 100), :painted(life))
}
