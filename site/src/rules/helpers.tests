// Helpers for the tests of the rules.
import ./beam { Beam }
import ./game { Game }

pub fn find(game: Game, name: Str) -> Int {
  game.design.frame.members.find_where(member => member.name == name) else panic("no such beam")
}

pub fn pass(edit game: Game, hours: Int) {
  for _ in 0..hours { game.advance() }
}

const everlasting = Beam(10_000, :painted(60_000))

// A bowstring bridge that's new and freshly painted, apart from one beam.
pub fn sound_except(name: Str, beam: Beam) -> Game {
  fresh = Game(1)
  var beams = List.filled(fresh.beams.size, everlasting)
  beams[find(fresh, name)] = beam
  Game.of(fresh.design, beams)
}

pub fn sound() -> Game { sound_except("Top 1", everlasting) }
