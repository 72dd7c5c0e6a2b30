// The engineer's figures: how hard each beam is worked, and where a thin one's load has gone.
import ./game { Game }
import ./loading
import ./trains

// The figures are for the worst of this many trains, which is one of each service.
pub const trains_ahead = 4

// A beam that's needed and isn't there has no percentage, so loads stop at this one.
pub const off_the_scale = 999

pub table Band | label: Str {
  easy         | "Under 50%"
  working      | "50 to 74%"
  strained     | "75 to 89%"
  critical     | "90 to 100%"
  over         | "Overloaded"
}

pub fn band(percent: Int) -> Band {
  match percent {
    0..=49 => :easy
    50..=74 => :working
    75..=89 => :strained
    90..=100 => :critical
    else => :over
  }
}

// It rounds up, so that no overloaded beam reads 100%.
pub fn load_percent(force: Int, strength: Int) -> Int {
  require force >= 0 and strength >= 0
  claim (result > 100) == (force > strength)

  if force == 0 { return 0 }
  if strength == 0 { off_the_scale } else { min((force * 100).ceil_div(strength), off_the_scale) }
}

// The most that a beam has to carry, in kilonewtons and as a share of what it can bear now.
pub data Load { force: Int, percent: Int }

pub fn loads(game: Game) -> List<Load> {
  forces = worst_forces(game, game.strengths)
  List.filled_by(forces.size, i => Load {
    force: forces[i],
    percent: load_percent(forces[i], game.strengths[i]),
  })
}

// Of the beams that have no paint, no crew and no place on the list, the one that's nearest its
// limit.
pub fn most_urgent(game: Game) -> Int? {
  found = loads(game)
  game.positions()
    .filter(at => game.beams[at].job is none and not game.beams[at].surface.has_paint())
    .filter(at => not game.list.has(at))
    .max_by(at => found[at].percent)
}

fn worst_forces(game: Game, strengths: [Int]) -> List<Int> {
  var worst = List.filled(strengths.size, 0)
  for number in game.carried..game.carried + trains_ahead {
    train = trains.numbered(game.design.seed, number)
    for i, force in loading.peak_forces(game.design.frame, strengths, train) {
      worst[i] = max(worst[i], force)
    }
  }

  worst
}

pub data Taker { key at: Int, extra_force: Int }

// How much less a beam carries than if it were new, and the three beams that gain the most.
pub data Handover { shed: Int, takers: List<Taker> }

pub fn Handover.extra_force_on(self, at: Int) -> Int? {
  @takers.first_where(taker => taker.at == at)?.extra_force
}

// A smaller gain than this may be only rounding.
const least_gain = 2

pub fn handover(game: Game, at: Int) -> Handover {
  // No beam hands over a negative load, or takes up its own.
  claim result.shed >= 0
  claim every taker in result.takers {
    result.shed > 0 and taker.extra_force > 0 and taker.at != at
  }

  var renewed = game.strengths
  renewed[at] = game.design.strengths[at]
  (now, if_new) = (worst_forces(game, game.strengths), worst_forces(game, renewed))

  // Only rounding could make a thinner beam seem to carry more.
  if now[at] >= if_new[at] { return Handover { shed: 0, takers: [] } }

  var takers = List.filled_by(now.size, i => Taker { at: i, extra_force: now[i] - if_new[i] })
  takers.retain(taker => taker.extra_force >= least_gain)
  takers.sort_by(taker => -taker.extra_force)
  takers.truncate(3)
  Handover { shed: if_new[at] - now[at], takers }
}
