// One beam, drawn from the origin along the x axis.
import random
import ../rules/beam { Beam, full_steel }
import ../rules/surface { paint_life }

pub table Look | label: Str {
  rust         | "Rust"
  scale        | "New steel"
  bare         | "Scraped"
  primer       | "Primer"
  gap          | "Missing"
  paint        | "Paint"
}

pub fn look_of(beam: Beam) -> Look {
  if beam.steel == 0 { return :gap }
  match beam.surface {
    :rusty => :rust
    :mill_scale => :scale
    :bare(_) => :bare
    :wet_primer(_) | :primed(_) => :primer
    :wet_paint(_) | :painted(_) => :paint
  }
}

// How wide a new beam of this strength is drawn.
pub fn width_for(strength: Int) -> F64 { min(20.0, 6.5 + F64(strength).sqrt() / 10.0) }

// `pattern` chooses where the rust spots go, so that each beam keeps its own.
pub view Girder(beam: Beam, length: F64, full_width: F64, pattern: Int) {
  live width = full_width * (0.2 + 0.8 * F64(beam.steel) / F64(full_steel))

  <g class="girder look-{look_of(beam).name}">
    <rect class="outline" y={-full_width / 2.0} width={length} height={full_width}/>
    if beam.steel > 0 {
      <rect class="steel" y={-@width / 2.0} width={length} height={@width.round_to(2)}/>
      <path class="lattice" d={lattice(length, @width)}/>
      <path class="spots dark-spots" d={spots(beam, length, @width, 2 * pattern)}/>
      <path class="spots" d={spots(beam, length, @width, 2 * pattern + 1)}/>
      if beam.surface.is_wet() { <path class="gloss" d="M0 0H{length}"/> }
    }
  </g>
}

fn lattice(length: F64, width: F64) -> Text {
  bays = (length / 20.0).to_int_clamped(1, 100)
  (run, rise) = ((length / F64(2 * bays)).to_fixed(2), width.to_fixed(1))
  "M0 {(-width / 2.0).to_fixed(1)}" + "l{run} {rise}l{run} -{rise}".repeat(bays)
}

// How much of a beam is spotted, from 0 to 1. Paint blisters in the last third of its life.
fn spotting(beam: Beam) -> F64 {
  match beam.surface {
    :rusty => 1.0 - 0.8 * F64(beam.steel) / F64(full_steel)
    :painted(life) => max(0.0, 1.0 / 3.0 - F64(life) / F64(paint_life))
    else => 0.0
  }
}

fn spots(beam: Beam, length: F64, width: F64, pattern: Int) -> Text {
  var rng = random.new(pattern), path = ""
  for _ in 0..(spotting(beam) * length / 9.0).to_int_clamped() {
    (x, y) = ((length - 14.0) * rng.float(), width * 0.6 * (rng.float() - 0.5))
    (long, short) = (rng.between(3, 7), rng.between(2, 3))
    arc = "a{long} {short} 0 0 0"
    path.add("M{x.to_fixed(1)} {y.to_fixed(1)}{arc} {2 * long} 0{arc} {-2 * long} 0")
  }

  path
}
