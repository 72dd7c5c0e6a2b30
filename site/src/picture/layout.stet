// Where things go in the picture, whose y runs downward.
import ../rules/design
import ../rules/frame { Frame, Point }

pub const width = 1400.0
pub const height = 560.0

pub const units_per_meter = 10.0
pub const panel = design.panel_meters * units_per_meter

pub const deck_y = 330.0
pub const west_end = 190.0
pub const east_end = west_end + F64(design.panels) * panel

pub fn place(at: Point) -> Point {
  Point { x: west_end + at.x * units_per_meter, y: deck_y - at.y * units_per_meter }
}

// The place that's this share of the way along a member, with no train on the bridge.
pub fn along(frame: Frame, at: Int, share: F64) -> Point {
  member = frame.members[at]
  place(frame.joints[member.from].at.toward(frame.joints[member.to].at, share))
}

pub fn move_to(at: Point) -> Text { "translate({at.x.to_fixed(1)} {at.y.to_fixed(1)})" }

// Puts the origin at `from`, and points the x axis at `to`.
pub fn lay_along(from: Point, to: Point) -> Text {
  "{move_to(from)} rotate({(to.y - from.y).atan2(to.x - from.x).to_degrees().to_fixed(2)})"
}
