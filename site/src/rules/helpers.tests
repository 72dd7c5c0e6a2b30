// Helpers for the tests of the rules.
import ./beam { Beam }
import ./game { Game }

pub fn find(game: Game, name: Str) -> Int {
  game.design.frame.members.find_where(member => member.name == name) else panic("no such beam")
}

pub fn pass(edit game: Game, hours: Int) {
  for _ in 0..hours { game.advance() }
}

const everlasting = Beam(10_000, :painted(60_000))

// A bowstring bridge that's new and freshly painted, apart from one beam.
pub fn sound_except(name: Str, beam: Beam) -> Game {
  fresh = Game(1)
  var beams = List.filled(fresh.beams.size, everlasting)
  beams[find(fresh, name)] = beam
  Game.of(fresh.design, beams)
}

pub fn sound() -> Game { sound_except("Top 1", everlasting) }

pub fn add_all(edit game: Game, names: [Str]) {
  for name in names { game.add_to_list(find(game, name)) }
}

// Bridge 1892 with nothing done until this hour, when these beams are listed. Hour 0 is 06:00.
pub fn listed_at(hour: Int, names: [Str]) -> Game {
  var game = Game(1892)
  pass(edit game, hour)
  add_all(edit game, names)
  game
}

pub const dozen: List<Str> = [
  "Top 8", "Brace 4b", "Deck 3", "Deck 2", "Brace 6b", "Brace 6a", "Top 4", "Post 6", "Top 2",
  "Post 1", "Strut 2", "Brace 7a",
]
