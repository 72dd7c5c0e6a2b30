// How large the tags and the work list's marks are, and where they go in the picture. A `scale` of
// 1 is their usual size, and they're drawn larger in a small picture.
import ../rules/frame { Frame, Kind, Point }
import ./layout

// These are in the picture's units. tags.stet hands the heights of the text on to tags.css.
pub const tag_width = 46.0
pub const tag_height = 22.0
pub const tag_text_height = 15.0
pub const mark_width = 20.0
pub const mark_text_height = 17.0

// If a tag's text comes to under 11 pixels on the screen, it's enlarged to just over.
const least_text_pixels = 11.0
const enlarged_text_pixels = 11.25

// How much the tags have to be enlarged to be read. Zooming in shrinks them back, so more fit.
pub fn tag_scale(picture_pixels: F64, zoom: F64) -> F64 {
  text_pixels = tag_text_height * max(1.0, picture_pixels) * zoom / layout.width
  if text_pixels >= least_text_pixels { 1.0 } else { enlarged_text_pixels / text_pixels }
}

// Up to this scale, no mark covers another, whichever beams are listed.
pub fn mark_scale(scale: F64) -> F64 { min(scale, 2.8) }

// How far along a beam its mark is, as a share of its length. Braces cross at their
// middles, so theirs are low, and the upright beams' are high to keep clear of those.
table mark_share(kind: Kind) -> F64 {
  :deck or :top    => 0.5
  :brace or :strut => 0.26
  :post or :leg    => 0.74
}

// The deck's marks hang this many of their widths under it, clear of the braces'.
const deck_mark_drop = 0.45

// The posts' stay at least this many widths above it, so that they're over the braces'. That takes
// a large one to the top of a short post.
const least_post_mark_rise = 1.9

pub fn of_mark(frame: Frame, at: Int, scale: F64) -> Point {
  kind = frame.members[at].kind
  spot = layout.along(frame, at, mark_share(kind))
  match kind {
    :deck => Point { ..spot, y: spot.y + deck_mark_drop * mark_width * mark_scale(scale) }
    :post => {
      lowest = layout.deck_y - least_post_mark_rise * mark_width * mark_scale(scale)
      Point { ..spot, y: min(spot.y, lowest) }
    }
    :top | :brace | :leg | :strut => spot
  }
}

data Patch { middle: Point, width: F64, height: F64 }

fn Patch.overlaps(self, other: Patch) -> Bool {
  (@middle.x - other.middle.x).abs() < (@width + other.width) / 2.0
    and (@middle.y - other.middle.y).abs() < (@height + other.height) / 2.0
}

fn mark_patches(frame: Frame, listed: [Int], scale: F64) -> List<Patch> {
  side = mark_width * mark_scale(scale)
  listed.map(at => Patch { middle: of_mark(frame, at, scale), width: side, height: side })
}

fn first_clear(spots: [Point], width: F64, height: F64, taken: [Patch]) -> Patch? {
  spots
    .map(middle => Patch { middle, width, height })
    .first_where(patch => not taken.any(other => other.overlaps(patch)))
}

// A tag's usual spot comes first. Braces cross at their middles, so theirs is lower down.
fn choices(frame: Frame, at: Int, is_listed: Bool, scale: F64) -> List<Point> {
  shares = if frame.members[at].kind == :brace { [0.28, 0.72, 0.5] } else { [0.55, 0.2, 0.8] }
  along = shares.map(share => layout.along(frame, at, share))
  if not is_listed { return along }

  // A large mark can take up the whole beam, so its tag may go just over or under it.
  mark = of_mark(frame, at, scale)
  step = (mark_width * mark_scale(scale) + tag_height * scale) / 2.0 + 1.0
  along + [Point { ..mark, y: mark.y - step }, Point { ..mark, y: mark.y + step }]
}

// Places the tags of the `wanted` beams, which have the most important first.
pub fn of_tags(frame: Frame, wanted: [Int], listed: [Int], scale: F64) -> Map<Int, Point> {
  if scale > 1.0 {
    of_enlarged_tags(frame, wanted, listed, scale)
  } else {
    of_usual_tags(frame, wanted, listed)
  }
}

// Every tag is shown, and steps aside for a mark if it can.
fn of_usual_tags(frame: Frame, wanted: [Int], listed: [Int]) -> Map<Int, Point> {
  marks = mark_patches(frame, listed, 1.0)
  var found = Map<Int, Point>()
  for at in wanted {
    spots = choices(frame, at, listed.has(at), 1.0)
    found[at] = first_clear(spots, tag_width, tag_height, marks)?.middle else spots[0]
  }

  found
}

// Sizes and places are rounded as they're drawn, so an enlarged tag needs this much more room.
const rounding_room = 1.0

// A tag steps aside for a mark or an earlier tag, and is left out if there's no room.
fn of_enlarged_tags(frame: Frame, wanted: [Int], listed: [Int], scale: F64) -> Map<Int, Point> {
  (width, height) = (tag_width * scale + rounding_room, tag_height * scale + rounding_room)
  var taken = mark_patches(frame, listed, scale), found = Map<Int, Point>()
  for at in wanted {
    spots = choices(frame, at, listed.has(at), scale)
    patch = first_clear(spots, width, height, taken) else continue
    found[at] = patch.middle
    taken.push(patch)
  }

  found
}
