import ./design { Design, Seed }
import ./frame { Joint, Member }
import ./helpers { corroded }
import ./loading
import ./trains

// A weight hangs from three bars: one straight up, 4 m long, and two of 5 m that lean either way.
const hanger = Frame {
  joints: [
    Joint { at: Point {} },
    Joint { at: Point { x: -3.0, y: 4.0 }, support: :pin },
    Joint { at: Point { x: 0.0, y: 4.0 }, support: :pin },
    Joint { at: Point { x: 3.0, y: 4.0 }, support: :pin },
  ],
  members: [
    Member { name: "West", kind: :brace, from: 0, to: 1 },
    Member { name: "Middle", kind: :post, from: 2, to: 0 },
    Member { name: "East", kind: :brace, from: 0, to: 3 },
  ],
  deck_joints: 1,
}

fn forces(strengths: [Int], load: F64) -> List<F64> {
  Solver(hanger, strengths).forces([load]).map(force => force.round_to(2))
}

// The textbook's answer for the middle bar is P / (1 + 2 cos³ a), and here cos a is 0.8.
test "three equal bars share a weight as the textbook says" {
  expect forces([1000, 1000, 1000], 2024.0) == [640.0, 1000.0, 640.0]
}

test "a thinned bar hands some of its load to the others" {
  expect forces([1000, 500, 1000], 1524.0) == [640.0, 500.0, 640.0]
}

test "a missing bar carries nothing if the frame can stand without it" {
  expect forces([1000, 0, 1000], 800.0) == [500.0, 0.0, 500.0]
}

// With W in each leaning bar, the middle has M = P - 1.6 W. The missing bars' energy goes as
// 5 W² + 4 M², which is least when W is 1.28 M.
test "a missing bar still shows its force if the frame can't stand without it" {
  expect forces([0, 0, 1000], 762.0) == [320.0, 250.0, 320.0]
}

test "missing bars share a weight as equal ones would" {
  expect forces([0, 0, 0], 2024.0) == [640.0, 1000.0, 640.0]
}

test "a squeeze is negative" {
  expect forces([1000, 0, 1000], -800.0) == [-500.0, 0.0, -500.0]
}

test "a bar at its limit stretches by one part in 1,400" {
  moved = Solver(hanger, [1000, 1000, 1000]).movements([2024.0])[0]
  expect moved.x.is_near(0.0, 1.0e-9) and moved.y.is_near(-4.0 / 1400.0, 1.0e-9)
}

test "a weight that's free to swing hangs straight, and asks nothing of the missing bars" {
  expect forces([0, 1000, 0], 1000.0) == [0.0, 1000.0, 0.0]
  moved = Solver(hanger, [0, 1000, 0]).movements([1000.0])[0]
  expect moved.x.is_near(0.0, 1.0e-9) and moved.y.is_near(-4.0 / 1400.0, 1.0e-9)
}

// What's left over at each joint when the members' pulls and the loads are added up.
fn imbalances(frame: Frame, loads: [F64], forces: [F64]) -> List<Point> {
  var totals = List.filled(frame.joints.size, Point {})
  for joint, load in loads { totals[joint].y -= load }
  for i, member in frame.members {
    for (near, far) in [(member.from, member.to), (member.to, member.from)] {
      (here, there) = (frame.joints[near].at, frame.joints[far].at)
      totals[near].x += forces[i] * (there.x - here.x) / here.distance(there)
      totals[near].y += forces[i] * (there.y - here.y) / here.distance(there)
    }
  }

  totals
}

test "the forces balance at every joint of a corroded bridge" (seed: Seed, tenths: u8) {
  design = Design(seed)
  loads = loading.train_loads(design.frame, trains.numbered(seed, 3), F64(tenths) / 10.0)
  forces = Solver(design.frame, corroded(design)).forces(loads)
  for i, left_over in imbalances(design.frame, loads, forces) {
    support = design.frame.joints[i].support
    expect support == :pin or left_over.x.abs() < 0.001
    expect support != :free or left_over.y.abs() < 0.001
  }
}
