// Where the tags and the work list's marks go in the picture. A `scale` of 1 is their usual size,
// and they're drawn larger in a small picture.
import ../rules/frame { Frame, Kind, Point }
import ./layout

pub const tag_width = 46.0
pub const tag_height = 22.0
pub const mark_width = 20.0

// Up to this scale, no mark covers another, whichever beams are listed.
pub fn mark_scale(scale: F64) -> F64 { min(scale, 2.8) }

// How far along a beam its mark is, as a share of its length. Braces cross at their
// middles, so theirs are low, and the upright beams' are high to keep clear of those.
table mark_share(kind: Kind) -> F64 {
  :deck or :top    => 0.5
  :brace or :strut => 0.26
  :post or :leg    => 0.74
}

// The deck's marks hang this many of their widths under it, clear of the braces'.
const deck_mark_drop = 0.45

// The posts' stay at least this many widths above it, so that they're over the braces'. That takes
// a large one to the top of a short post.
const least_post_mark_rise = 1.9

pub fn of_mark(frame: Frame, at: Int, scale: F64) -> Point {
  kind = frame.members[at].kind
  spot = layout.along(frame, at, mark_share(kind))
  match kind {
    :deck => Point { ..spot, y: spot.y + deck_mark_drop * mark_width * mark_scale(scale) }
    :post => {
      lowest = layout.deck_y - least_post_mark_rise * mark_width * mark_scale(scale)
      Point { ..spot, y: min(spot.y, lowest) }
    }
    :top | :brace | :leg | :strut => spot
  }
}

data Patch { middle: Point, width: F64, height: F64 }

fn Patch.overlaps(self, other: Patch) -> Bool {
  (@middle.x - other.middle.x).abs() < (@width + other.width) / 2.0
    and (@middle.y - other.middle.y).abs() < (@height + other.height) / 2.0
}

// A tag's usual spot comes first. Braces cross at their middles, so theirs is lower down.
fn choices(frame: Frame, at: Int, is_listed: Bool, scale: F64) -> List<Point> {
  shares = if frame.members[at].kind == :brace { [0.28, 0.72, 0.5] } else { [0.55, 0.2, 0.8] }
  along = shares.map(share => layout.along(frame, at, share))
  if not is_listed { return along }

  // A large mark can take up the whole beam, so its tag may go just over or under it.
  mark = of_mark(frame, at, scale)
  step = (mark_width * mark_scale(scale) + tag_height * scale) / 2.0 + 1.0
  along + [Point { ..mark, y: mark.y - step }, Point { ..mark, y: mark.y + step }]
}

// Places the tags of the `wanted` beams, which have the most important first. A tag steps aside for
// a mark. An enlarged one also does for an earlier tag, and is left out if there's no room.
pub fn of_tags(frame: Frame, wanted: [Int], listed: [Int], scale: F64) -> Map<Int, Point> {
  side = mark_width * mark_scale(scale)
  var taken =
    listed.map(at => Patch { middle: of_mark(frame, at, scale), width: side, height: side })

  // Sizes and places are rounded as they're drawn, so an enlarged tag needs a little more room.
  room = if scale > 1.0 { 1.0 } else { 0.0 }
  (width, height) = (tag_width * scale + room, tag_height * scale + room)
  var found = Map<Int, Point>()
  for at in wanted {
    patches =
      choices(frame, at, listed.has(at), scale).map(middle => Patch { middle, width, height })
    clear = patches.first_where(patch => not taken.any(other => other.overlaps(patch)))
    if scale <= 1.0 {
      found[at] = (clear else patches[0]).middle
    } else if clear is some(patch) {
      found[at] = patch.middle
      taken.push(patch)
    }
  }

  found
}
