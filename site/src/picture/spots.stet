// Where the tags and the work list's marks go in the picture. A `scale` of 1 is their usual size,
// and they're drawn larger in a small picture.
import ../rules/frame { Frame, Point }
import ./layout

pub const tag_width = 46.0
pub const tag_height = 22.0
pub const mark_width = 20.0

// Up to this scale, no mark covers another, whichever beams are listed.
pub fn mark_scale(scale: F64) -> F64 { min(scale, 2.8) }

pub fn of_mark(frame: Frame, at: Int, scale: F64) -> Point {
  member = frame.members[at]
  (from, to) = (frame.joints[member.from].at, frame.joints[member.to].at)

  // The deck's marks hang under it, clear of the braces'.
  if from.y == 0.0 and to.y == 0.0 {
    middle = layout.along(frame, at, 0.5)
    return Point { ..middle, y: middle.y + 0.45 * mark_width * mark_scale(scale) }
  }

  // The posts' stay above them, though that takes a large one to the top of a short post.
  if from.x == to.x and from.y == 0.0 {
    spot = layout.along(frame, at, 0.74)
    return Point { ..spot, y: min(spot.y, layout.deck_y - 1.9 * mark_width * mark_scale(scale)) }
  }

  share = if from.x == to.x { 0.74 } else if member.is_brace or from.y < 0.0 { 0.26 } else { 0.5 }
  layout.along(frame, at, share)
}

data Patch { middle: Point, width: F64, height: F64 }

fn Patch.overlaps(self, other: Patch) -> Bool {
  (@middle.x - other.middle.x).abs() < (@width + other.width) / 2.0
    and (@middle.y - other.middle.y).abs() < (@height + other.height) / 2.0
}

// A tag's usual spot comes first. Braces cross at their middles, so theirs is lower down.
fn choices(frame: Frame, at: Int, is_listed: Bool, scale: F64) -> List<Point> {
  shares = if frame.members[at].is_brace { [0.28, 0.72, 0.5] } else { [0.55, 0.2, 0.8] }
  along = shares.map(share => layout.along(frame, at, share))
  if not is_listed { return along }

  // A large mark can take up the whole beam, so its tag may go just over or under it.
  mark = of_mark(frame, at, scale)
  step = (mark_width * mark_scale(scale) + tag_height * scale) / 2.0 + 1.0
  along + [Point { ..mark, y: mark.y - step }, Point { ..mark, y: mark.y + step }]
}

// Places the tags of the `wanted` beams, which have the most important first. A tag steps aside for
// a mark. An enlarged one also does for an earlier tag, and is left out if there's no room.
pub fn of_tags(frame: Frame, wanted: [Int], listed: [Int], scale: F64) -> Map<Int, Point> {
  side = mark_width * mark_scale(scale)
  var taken =
    listed.map(at => Patch { middle: of_mark(frame, at, scale), width: side, height: side })

  // Sizes and places are rounded as they're drawn, so an enlarged tag needs a little more room.
  room = if scale > 1.0 { 1.0 } else { 0.0 }
  (width, height) = (tag_width * scale + room, tag_height * scale + room)
  var found = Map<Int, Point>()
  for at in wanted {
    patches =
      choices(frame, at, listed.has(at), scale).map(middle => Patch { middle, width, height })
    clear = patches.first_where(patch => not taken.any(other => other.overlaps(patch)))
    if scale <= 1.0 {
      found[at] = (clear else patches[0]).middle
    } else if clear is some(patch) {
      found[at] = patch.middle
      taken.push(patch)
    }
  }

  found
}
