// Helpers for the tests of the rules.
import random
import ./beam { Beam }
import ./crews { Order }
import ./design { Design, Seed }
import ./game { Game }
import ./moves { Move }

pub fn find(game: Game, name: Str) -> Int {
  game.design.frame.members.find_where(member => member.name == name) else panic("no such beam")
}

pub fn pass(edit game: Game, hours: Int) {
  for _ in 0..hours { game.advance() }
}

const everlasting = Beam(10_000, :painted(60_000))

// A bowstring bridge that's new and freshly painted, apart from one beam.
pub fn sound_except(name: Str, beam: Beam) -> Game {
  fresh = Game(1)
  var beams = List.filled(fresh.beams.size, everlasting)
  beams[find(fresh, name)] = beam
  Game.of(fresh.design, beams)
}

pub fn sound() -> Game { sound_except("Top 1", everlasting) }

// Thins every member by a different amount.
pub fn corroded(design: Design) -> List<Int> {
  var rng = random.new(design.seed)
  design.strengths.map(strength => strength * (1 + rng.below(100)) / 100)
}

pub fn add_all(edit game: Game, names: [Str]) {
  for name in names { game.add_to_list(find(game, name)) }
}

// Bridge 1892 with nothing done until this hour, when these beams are listed. Hour 0 is 06:00.
pub fn listed_at(hour: Int, names: [Str]) -> Game {
  var game = Game(1892)
  pass(edit game, hour)
  add_all(edit game, names)
  game
}

// A sound bridge but for Deck 1, which is the first beam.
pub fn rusty_at_hour(hour: Int) -> Game {
  var game = sound_except("Deck 1", Beam(9000, :rusty))
  pass(edit game, hour)
  game
}

pub const dozen: List<Str> = [
  "Top 8", "Brace 4b", "Deck 3", "Deck 2", "Brace 6b", "Brace 6a", "Top 4", "Post 6", "Top 2",
  "Post 1", "Strut 2", "Brace 7a",
]

// In random play, each turn either makes a move on a beam or lets an hour pass.
pub type Turn = make(at: Int, move: Move) | wait

// Most moves are on a listed beam or one that has a crew, so that they get in each other's way.
pub fn draw_turn(game: Game, edit rng: random.Rng) -> Turn {
  anywhere = rng.below(game.beams.size)
  near = game.list + game.positions().filter(at => game.beams[at].job is not none)
  at = if near.is_empty() or rng.below(4) == 0 { anywhere } else { near[rng.below(near.size)] }
  match rng.below(16) {
    0..=2 => :make(anywhere, :add_to_list)
    3 => :make(at, :remove_from_list)
    4 => :make(at, :move_in_list(rng.below(game.list.size + 1)))
    5..=7 => :make(at, :send(Order.all[rng.below(Order.all.size)]))
    8 => :make(at, :recall)
    else => :wait
  }
}

// Returns false if the turn's move is refused.
pub fn take_turn(edit game: Game, turn: Turn) -> Bool {
  match turn {
    :make(at, move) => move.apply(edit game, at) catch _ { return false }
    :wait => game.advance()
  }

  true
}

// A game in which crews have been sent about at random, until the last hour.
pub fn busy(seed: Seed, luck: u16, uses_list: Bool) -> Game {
  var game = Game(seed), rng = random.new(luck)
  for _ in 0..rng.below(90) {
    at = rng.below(6) * 5
    for order in Order.all {
      if rng.below(4) == 0 and game.refusal(at, order) is none { game.send(at, order) }
    }

    if uses_list { change_list(edit game, edit rng) }
    game.advance()
  }

  game
}

// It lists one of the beams that get the orders, or else makes any move at all.
fn change_list(edit game: Game, edit rng: random.Rng) {
  drawn = draw_turn(game, edit rng)
  _ = take_turn(
    edit game,
    if drawn == :wait { :make(rng.below(6) * 5, :add_to_list) } else { drawn },
  )
}
