// A flat frame of straight members that are pinned together at their joints.

// In meters, with x to the east and y upward.
pub data Point { x: F64 = 0.0, y: F64 = 0.0 }

// A roller holds a joint up, and a pin also keeps it from sliding.
pub type Support = free | roller | pin

pub data Joint { at: Point, support: Support = :free }

// Posts stand on the deck, and braces cross between them. Below it, each pier has an upright leg
// and two leaning struts.
pub type Kind = deck | top | post | brace | leg | strut

// `from` and `to` are positions in the list of joints.
pub data Member { name: Text, kind: Kind, from: Int, to: Int }

// The first `deck_joints` joints carry the track, from west to east.
pub data Frame { joints: List<Joint>, members: List<Member>, deck_joints: Size }

pub fn Point.toward(self, other: Point, share: F64) -> Point {
  Point { x: @x + (other.x - @x) * share, y: @y + (other.y - @y) * share }
}

pub fn Point.distance(self, other: Point) -> F64 { (other.x - @x).hypot(other.y - @y) }

pub fn Frame.length(self, member: Member) -> F64 {
  @joints[member.from].at.distance(@joints[member.to].at)
}
