// Rolls a train over a frame, and finds the most that each member has to carry.
//
// A train's position is counted in steps of half a panel, which is the length of one vehicle. At
// step 0, the middle of the engine is over the deck's western joint.
import ./frame { Frame }
import ./statics { Solver }
import ./trains { Train }

const kilonewtons_per_tonne = 9.81

// The bridge's own weight, in kilonewtons at each joint of the deck.
const dead_load = 120.0

// Beside a gap, a beam's force can be just a joint's load, such as 1,591.5 kN. Loads are shaved by
// this factor so that such a half always rounds down, and not now up and now down.
const tie_break = 1.0 - 1.0e-12

// The step at which the last vehicle reaches the eastern joint.
pub fn last_step(frame: Frame, train: Train) -> Int {
  2 * (frame.deck_joints - 1) + train.vehicles.size - 1
}

// A vehicle's weight goes to the joints on either side of it, and the nearer one gets more.
pub fn train_loads(frame: Frame, train: Train, step: F64) -> List<F64> {
  var loads = List.filled(frame.deck_joints, 0.0)
  for place, tonnes in train.vehicles {
    panels_along = (step - F64(place)) / 2.0
    for joint in 0..loads.size {
      share = max(0.0, 1.0 - (panels_along - F64(joint)).abs())
      loads[joint] += share * F64(tonnes) * kilonewtons_per_tonne
    }
  }

  loads
}

// Each member's force under the train and the bridge's own weight.
pub fn forces_at(frame: Frame, solver: Solver, train: Train, step: F64) -> List<F64> {
  solver.forces(train_loads(frame, train, step).map(load => (load + dead_load) * tie_break))
}

spec fn covers(peaks: [Int], forces: [F64]) -> Bool {
  every i, force in forces {
    i < peaks.size and force.abs().round().to_int() is some(size) and size <= peaks[i]
  }
}

spec fn reaches(forces: [F64], at: Int, peak: Int) -> Bool {
  forces.get(at) is some(force) and force.abs().round().to_int() == peak
}

// The greatest pull or squeeze in each member while the train crosses, to the nearest kilonewton.
// Forces change along straight lines between whole steps, so no peak lies between two of them.
pub fn peak_forces(frame: Frame, strengths: [Int], train: Train) -> List<Int> {
  claim result.size == strengths.size

  // No position of the train is missed, and nor is a squeeze.
  claim every step in 0..=last_step(frame, train) {
    covers(result, forces_at(frame, Solver(frame, strengths), train, F64(step)))
  }

  // No train is held for a force that it never causes.
  claim every at, peak in result {
    peak == 0 or any step in 0..=last_step(frame, train) {
      reaches(forces_at(frame, Solver(frame, strengths), train, F64(step)), at, peak)
    }
  }

  solver = Solver(frame, strengths)
  var peaks = List.filled(strengths.size, 0)
  for step in 0..=last_step(frame, train) {
    invariant every done in 0..step { covers(peaks, forces_at(frame, solver, train, F64(done))) }

    // Each peak was reached at some step so far. The proof takes a long search without this.
    invariant every at, peak in peaks {
      peak == 0 or any done in 0..step {
        reaches(forces_at(frame, solver, train, F64(done)), at, peak)
      }
    }

    forces = forces_at(frame, solver, train, F64(step))
    spec before = peaks
    for i, force in forces {
      invariant covers(peaks, forces[..i])
      invariant peaks.size == before.size and every at, peak in before { peak <= peaks[at] }
      invariant every at, peak in peaks { peak == before[at] or reaches(forces, at, peak) }

      rounded = force.abs().round().to_int() else panic("the frame's equations had no answer")
      peaks[i] = max(peaks[i], rounded)
    }
  }

  peaks
}
