import ../rules/design { Design, Seed }

fn every_beam(frame: Frame) -> List<Int> { List.filled_by(frame.members.size, at => Int(at)) }

test "no mark covers another, however small the screen" (seed: Seed) {
  (frame, scale) = (Design(seed).frame, each(1.0, 2.0, 2.8, 3.5))
  marks = every_beam(frame).map(at => of_mark(frame, at, scale))
  for i, one in marks {
    for other in marks[..i] { expect one.distance(other) >= mark_width * mark_scale(scale) }
  }
}

test "at their usual size, all the tags show, and with no list they're in their usual spots" (
  seed: Seed,
) {
  frame = Design(seed).frame
  all = every_beam(frame)
  expect of_tags(frame, all, all[..12], 1.0).size == all.size
  for at, spot in of_tags(frame, all, [], 1.0) {
    expect spot
      == layout.along(frame, at, if frame.members[at].kind == :brace { 0.28 } else { 0.55 })
  }
}

test "an enlarged tag covers no mark and no other tag" (seed: Seed, picks: List<u8>) {
  frame = Design(seed).frame
  listed = picks[..min(picks.size, 12)].map(pick => Int(pick) % frame.members.size)
  tags = of_tags(frame, every_beam(frame), listed, 3.0).values()
  expect not tags.is_empty()
  for i, tag in tags {
    for other in tags[..i] {
      expect (tag.x - other.x).abs() >= 138.0 or (tag.y - other.y).abs() >= 66.0
    }

    for mark in listed.map(at => of_mark(frame, at, 3.0)) {
      expect (tag.x - mark.x).abs() >= 97.0 or (tag.y - mark.y).abs() >= 61.0
    }
  }
}
