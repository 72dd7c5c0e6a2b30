import ./design { Design, Seed }
import ./frame { Joint, Member, Point }
import ./helpers { corroded }

// A king-post truss of two panels. A load P on its middle joint puts P in the post, 5P/6 in each
// rafter and 2P/3 in the deck.
const king_post = Frame {
  joints: [
    Joint { at: Point {}, support: :pin },
    Joint { at: Point { x: 4.0 } },
    Joint { at: Point { x: 8.0 }, support: :roller },
    Joint { at: Point { x: 4.0, y: 3.0 } },
  ],
  members: [
    Member { name: "West deck", kind: :deck, from: 0, to: 1 },
    Member { name: "East deck", kind: :deck, from: 1, to: 2 },
    Member { name: "West rafter", kind: :top, from: 0, to: 3 },
    Member { name: "East rafter", kind: :top, from: 3, to: 2 },
    Member { name: "Post", kind: :post, from: 1, to: 3 },
  ],
  deck_joints: 3,
}

const short_train = Train { service: :local, vehicles: [100, 40] }

test "a vehicle's weight is shared by the joints on either side" {
  loads = train_loads(king_post, short_train, 1.5).map(load => (load / 9.81).round())
  expect loads == [25.0 + 30.0, 75.0 + 10.0, 0.0]
}

// With the engine on the middle joint, P is (100 + 40 / 2) * 9.81 + 120, or 1,297.2.
test "the peaks are those worked out by hand" {
  peaks = peak_forces(king_post, [2000; 5], short_train)
  expect peaks == [865, 865, 1081, 1081, 1297]
}

test "a heavy vehicle counts even at the very end of a long train" {
  train = Train { service: :coal, vehicles: [1, 1, 1, 1, 1, 1, 40, 100] }
  expect peak_forces(king_post, [2000; 5], train)[4] == 1297
}

// The post has 150 * 9.81 + 120, or 1,591.5.
test "an exact half rounds down, however much steel there is" {
  train = Train { service: :local, vehicles: [150] }
  for post in 0..2000 {
    expect peak_forces(king_post, [2000, 1900, 1800, 1700, post], train)[4] == 1591
  }
}

test "no force between two steps is greater than the peak" (seed: Seed, tenths: u8) {
  (design, train) = (Design(seed), trains.numbered(seed, 3))
  solver = Solver(design.frame, corroded(design))
  peaks = peak_forces(design.frame, corroded(design), train)
  for i, force in forces_at(design.frame, solver, train, F64(tenths) / 10.0) {
    expect force.abs() <= F64(peaks[i]) + 0.5
  }
}

test "the forces can be worked out however many beams are missing" (seed: Seed, gaps: u64) {
  design = Design(seed)
  strengths = List.filled_by(design.strengths.size, i => {
    if (gaps >> i) & 1 == 1 { 0 } else { design.strengths[i] }
  })

  expect peak_forces(design.frame, strengths, trains.numbered(seed, 3)).sum() > 0
}
