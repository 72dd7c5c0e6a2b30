import ./helpers { find, pass, sound, sound_except }

test "a train crosses every three hours, and counts once it's over" {
  var game = sound()
  pass(edit game, 1)
  expect game.line == :crossing and game.carried == 0
  pass(edit game, 1)
  expect game.line == :due(4) and game.carried == 1
  pass(edit game, 3)
  expect game.line == :due(7) and game.carried == 2
}

test "every eighth train earns a spare beam" {
  var game = sound()
  pass(edit game, 22)
  expect game.carried == 7 and game.spares == 2
  pass(edit game, 1)
  expect game.carried == 8 and game.spares == 3
}

// Nothing can share the load of the beam at the bridge's end, so its force doesn't vary.
test "a train crosses at a beam's exact limit, and is held for one kilonewton more" {
  fresh = sound()
  at = find(fresh, "Top 1")
  force = fresh.forces[at]
  just_enough = (force * 10_000).ceil_div(fresh.strengths[at])
  for (steel, line) in [(just_enough, Line.crossing), (just_enough - 1, Line.held(1))] {
    var game = sound_except("Top 1", Beam(steel, :painted(999)))
    pass(edit game, 1)
    expect game.line == line
  }
}

test "the bridge closes for good once a train has been held for twelve hours" {
  var game = sound_except("Top 1", Beam(500, :rusty))
  game.send(find(game, "Top 1"), :all_coats)
  pass(edit game, 12)
  expect game.line == :held(1)
  pass(edit game, 5)
  expect game.line == :closed and game.hour == 13 and game.carried == 0
  expect game.send(0, :replace) fails Refusal.closed
}

test "sending and recalling crews buys a held train no more time" {
  var game = sound_except("Top 1", Beam(500, :rusty))
  at = find(game, "Top 1")
  for _ in 0..12 {
    pass(edit game, 1)
    for order in [Order.scrape, :replace] {
      game.send(at, order)
      game.recall(at)
    }

    expect game.line == :held(1)
  }

  pass(edit game, 1)
  expect game.line == :closed
}

test "a crew that's out when the bridge closes can't be recalled" {
  var game = sound_except("Top 1", Beam(500, :rusty))
  at = find(game, "Top 1")
  pass(edit game, 12)
  game.send(at, :all_coats)
  expect game.can_recall(at)
  pass(edit game, 1)
  expect game.line == :closed and not game.can_recall(at)
  game.recall(at)
  expect game.place_of(:morag) == at
}

test "a replacement releases a held train, even in the last hour" {
  var game = sound_except("Top 1", Beam(500, :rusty))
  pass(edit game, 8)
  game.send(find(game, "Top 1"), :replace)
  pass(edit game, 5)
  expect game.line == :crossing and game.spares == 1
}

test "trains can cross without one brace, but not without the beam at the end" {
  for (name, line) in [("Brace 5a", Line.crossing), ("Top 1", Line.held(1))] {
    var game = sound()
    game.send(find(game, name), :replace)
    pass(edit game, 1)
    expect game.line == line
  }
}

test "an order is refused for each reason" {
  var game = Game.of(Design(1), List.filled(40, Beam(10_000, :rusty)))
  expect game.send(0, :paint) fails Refusal.out_of_order
  game.send(0, :scrape)
  expect game.send(0, :replace) fails Refusal.occupied
  game.send(1, :scrape)
  expect game.send(2, :scrape) fails Refusal.no_crew
  game.send(4, :replace)
  expect game.send(5, :replace) fails Refusal.no_crew
  pass(edit game, 5)
  game.send(5, :replace)
  pass(edit game, 5)
  expect game.send(6, :replace) fails Refusal.no_spare
}

test "riveters can be recalled with their spare, but only before they cut" {
  var game = sound()
  game.send(4, :replace)
  game.recall(4)
  game.recall(4)
  expect game == sound()
  game.send(4, :replace)
  pass(edit game, 1)
  game.recall(4)
  expect game.place_of(:ishbel) == 4 and game.spares == 1
}

test "a bridge that's left alone carries trains for a day, and closes within ten" (seed: Seed) {
  var game = Game(seed)
  pass(edit game, 23)
  expect game.carried == 8
  pass(edit game, 9 * 24)
  expect game.line == :closed
}

test "bridges whose rust all leans on one beam get their first day too" {
  var game = Game(each(1996, 2069, 2446, 4382, 4519, 4803, 6632, 6807, 7911, 9232))
  pass(edit game, 23)
  expect game.carried == 8
}
