// Plays whole games by simple policies, to check that the game rewards what it's meant to.
import ./crews { Order }
import ./design { Seed }
import ./game { Game }
import ./survey

type Policy = idle | by_looks | by_load

// The beams' positions, with the one that the policy finds most urgent first.
fn ranked(game: Game, policy: Policy) -> List<Int> {
  loads = survey.loads(game)
  positions = game.positions()
  match policy {
    :idle => []
    :by_looks => positions.sorted_by(at => game.beams[at].steel)
    :by_load => positions.sorted_by(at => -loads[at].percent)
  }
}

fn send_if_possible(edit game: Game, at: Int, order: Order) {
  if game.refusal(at, order) is none { game.send(at, order) }
}

fn trains_carried(seed: Seed, policy: Policy) -> Int {
  var game = Game(seed)
  while game.line != :closed {
    for at in ranked(game, policy) {
      // Both working policies replace whatever is holding a train, so they differ only in painting.
      if game.forces[at] > game.strengths[at] { send_if_possible(edit game, at, :replace) }
      send_if_possible(edit game, at, :all_coats)
    }

    game.advance()
  }

  game.carried
}

fn total_carried(policy: Policy) -> Int {
  [1, 2, 3, 4, 5, 6, 7, 8].sum(seed => trains_carried(seed, policy))
}

test "painting beats idling, and painting by load beats painting by looks" {
  set_time_limit(120s)
  by_looks = total_carried(:by_looks)
  expect by_looks > total_carried(:idle) * 3 / 2
  expect total_carried(:by_load) > by_looks * 11 / 10
}
