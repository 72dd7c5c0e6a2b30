// Generates a bridge from its number: first the shape, and then a size for each member.
import random
import ./frame { Frame, Joint, Member, Point, Support }
import ./loading
import ./trains

pub const last_seed = 9999
pub type Seed = Int where 1 <= it <= last_seed

pub const panels = 9
pub const panel_meters = 12.0

// How far below the deck a pier's top is.
pub const pier_depth = 11.0

// No mill rolls a lighter beam than this, so some members are far stronger than they need to be.
const least_strength = 900

pub table Form | label: Str {
  cantilever   | "Cantilever"
  bowstring    | "Bowstring"
  tower        | "Single tower"
  twin_bows    | "Twin bows"
}

// For each member, `strengths` has the kilonewtons that it can bear when it's new, and `exposures`
// has the spray that reaches it in a fair hour.
pub data Design {
  seed: Seed,
  name: Text,
  form: Form,
  frame: Frame,
  strengths: List<Int>,
  exposures: List<u8>,
}

const name_starts: List<Text> = ["Inver", "Kil", "Aber", "Dun", "Bal", "Ard", "Strath", "Port"]
const name_ends: List<Text> = ["brine", "garvie", "skerry", "lennan", "morrow", "haar", "keith"]
const waters: List<Text> = ["Firth", "Narrows", "Sound", "Kyle"]

pub fn Design.new(seed: Seed) -> Design {
  var rng = random.new(seed)
  name = "{pick(name_starts, edit rng)}{pick(name_ends, edit rng)} {pick(waters, edit rng)}"
  form = Form.all[seed % Form.all.size]
  frame = shape(form, edit rng)
  strengths = size_members(frame, trains.first_coal_train(seed), edit rng)
  exposures = frame.members.map(member => exposure(frame, member, edit rng))
  Design { seed, name, form, frame, strengths, exposures }
}

fn pick(words: [Text], edit rng: random.Rng) -> Text { words[rng.below(words.size)] }

fn shape(form: Form, edit rng: random.Rng) -> Frame {
  piers: List<Int> = match form {
    :cantilever => [2, panels - 2]
    :bowstring => []
    :tower | :twin_bows => [4 + rng.below(2)]
  }

  (low, high) = (10.5 + 2.0 * rng.float(), 21.0 + 5.0 * rng.float())

  var frame = Frame { joints: [], members: truss_members(), deck_joints: panels + 1 }
  for i in 0..=panels {
    support: Support = if i == 0 { :pin } else if i == panels { :roller } else { :free }
    frame.joints.push(Joint { at: above(i, 0.0), support })
  }

  for i in 1..panels {
    frame.joints.push(Joint { at: above(i, low + (high - low) * rise(form, piers, i)) })
  }

  for pier in piers { add_pier(edit frame, pier) }
  frame
}

fn above(deck_joint: Int, height: F64) -> Point {
  Point { x: F64(deck_joint) * panel_meters, y: height }
}

// How high the top is over a joint of the deck, where 0 is the lowest and 1 the highest.
fn rise(form: Form, piers: [Int], joint: Int) -> F64 {
  match form {
    :bowstring => bow(joint, 1, panels - 1)
    :twin_bows if joint < piers[0] => 0.8 * bow(joint, 0, piers[0]).powi(3)
    :twin_bows => 0.8 * bow(joint, piers[0], panels).powi(3)
    :cantilever | :tower => {
      to_pier = piers.map(pier => (pier - joint).abs()).min() else panic("a tower needs a pier")
      (0.42).powi(to_pier)
    }
  }
}

fn bow(joint: Int, start: Int, end: Int) -> F64 {
  4.0 * F64((joint - start) * (end - joint)) / F64((end - start) * (end - start))
}

// The joint above one of the deck's. At each end, the top comes down to meet the deck.
fn top(deck_joint: Int) -> Int {
  if 0 < deck_joint < panels { panels + deck_joint } else { deck_joint }
}

// Each inner panel has two braces where one would do, which gives its load a choice of paths.
fn truss_members() -> List<Member> {
  var members = List<Member>()
  for east in 1..=panels {
    west = east - 1
    members.push(Member { name: "Deck {east}", kind: :deck, from: west, to: east })
    if 1 < east < panels {
      members.push(Member { name: "Brace {east}a", kind: :brace, from: west, to: top(east) })
      members.push(Member { name: "Brace {east}b", kind: :brace, from: east, to: top(west) })
    }

    members.push(Member { name: "Top {east}", kind: :top, from: top(west), to: top(east) })
    if east < panels {
      members.push(Member { name: "Post {east}", kind: :post, from: east, to: top(east) })
    }
  }

  members
}

fn add_pier(edit frame: Frame, under: Int) {
  foot = frame.joints.size
  frame.joints.push(Joint { at: above(under, -pier_depth), support: :roller })
  frame.members.push(Member { name: "Strut {under}", kind: :strut, from: foot, to: under - 1 })
  frame.members.push(Member { name: "Leg {under}", kind: :leg, from: foot, to: under })
  frame.members.push(Member { name: "Strut {under + 1}", kind: :strut, from: foot, to: under + 1 })
}

// Sizes each member so that the train uses from a fifth to three fifths of its strength. Resizing
// the members moves the forces, so that takes a few rounds.
fn size_members(frame: Frame, train: trains.Train, edit rng: random.Rng) -> List<Int> {
  percents = frame.members.map(_ => rng.between(18, 58))
  var strengths = List.filled(frame.members.size, least_strength)
  for _ in 0..4 {
    for i, peak in loading.peak_forces(frame, strengths, train) {
      strengths[i] = max(least_strength, (peak * 100 / percents[i]).ceil_div(100) * 100)
    }
  }

  strengths
}

// More spray reaches the members that are near the water.
fn exposure(frame: Frame, member: Member, edit rng: random.Rng) -> u8 {
  height = (frame.joints[member.from].at.y + frame.joints[member.to].at.y) / 2.0
  u8(((30.0 - 0.6 * height) * (0.7 + 0.6 * rng.float())).to_int_clamped(0, 255))
}
