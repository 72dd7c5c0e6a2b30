// What a player can do to a beam.
import ./crews { Order }
import ./game { Game }

// The list's top row is 0.
pub type Move = send(Order) | recall | add_to_list | remove_from_list | move_in_list(row: Int)

// Fails if the game refuses the move. A recall that can't be made just changes nothing.
pub fn Move.apply(self, edit game: Game, at: Int) {
  match self {
    :send(order) => game.send(at, order)
    :recall => game.recall(at)
    :add_to_list => game.add_to_list(at)
    :remove_from_list => game.remove_from_list(at)
    :move_in_list(row) => game.move_in_list(at, row)
  }
}
