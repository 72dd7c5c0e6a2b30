// The game that's being played.
import ./rules/game { Game }

pub var current = Game(1892)
