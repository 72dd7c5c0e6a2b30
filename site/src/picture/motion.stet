// Where the train is at this instant, and how the bridge bends under it.
import ../clock
import ../rules/frame { Point }
import ../rules/game { Game }
import ../rules/loading
import ../rules/statics { Solver }
import ../session
import ./layout

pub const vehicle_length = layout.panel / 2.0

// Every train stops here for the signal.
const stop_x = 112.0

// The true sag is a few centimeters, which wouldn't show.
const exaggeration = 22.0

live frame = session.play.game.design.frame
live solver = Solver(@frame, session.play.game.strengths)
pub live train = session.play.game.train()

// Where the middle of the engine is, if the train is in sight.
pub live engine_x = engine_position(session.play.game, @train.vehicles.size, clock.progress)

live step = ((@engine_x else 0.0) - layout.west_end) / vehicle_length
live movements = @solver.movements(loading.train_loads(@frame, @train, @step))

pub live forces = loading.forces_at(@frame, @solver, @train, @step)
pub live joints = List.filled_by(@frame.joints.size, i => bent(@frame.joints[i].at, @movements[i]))

fn engine_position(game: Game, vehicles: Int, progress: F64) -> F64? {
  match game.line {
    :due(hour) if hour > game.hour + 1 => none
    :due(_) => stop_x - 260.0 * (1.0 - progress).powi(2)
    :held(_) | :closed => stop_x
    :crossing => {
      distance = layout.width - stop_x + F64(vehicles) * vehicle_length
      stop_x + distance * progress.pow(1.5)
    }
  }
}

fn bent(at: Point, movement: Point) -> Point {
  layout.place(Point { x: at.x + movement.x * exaggeration, y: at.y + movement.y * exaggeration })
}

// The point of the track that's at `x`.
pub fn track_at(x: F64) -> Point {
  if x <= layout.west_end or x >= layout.east_end { return Point { x, y: layout.deck_y } }

  panels_along = (x - layout.west_end) / layout.panel
  west = panels_along.floor().to_int_clamped()
  Point { x, y: @joints[west].toward(@joints[west + 1], panels_along - F64(west)).y }
}
