// What the work list may do, as README.md promises it. Only claims use this file. Like
// promises.stet, it spells out its cases and figures.
import ./beam { Beam }
import ./crews { Crew, Order }
import ./surface { Surface }
import ./weather

// Whether there's no shower in this hour, or in this many after it.
pub spec fn has_no_shower(seed: Int, hour: Int, hours_after: Int) -> Bool {
  every other: Int {
    if hour <= other <= hour + hours_after { weather.at(seed, other) != :shower }
  }
}

// Whether this is the surface's next coat, and the weather allows it.
pub spec fn is_due(order: Order, surface: Surface, seed: Int, hour: Int) -> Bool {
  match (order, surface) {
    (:prime, :bare(_)) => has_no_shower(seed, hour, 3)
    (:paint, :primed(_)) => has_no_shower(seed, hour, 2)
    (:scrape, :rusty | :mill_scale) => true
    else => false
  }
}

pub spec fn may_take(order: Order, beam: Beam, seed: Int, hour: Int) -> Bool {
  beam.job is none and beam.steel > 0 and is_due(order, beam.surface, seed, hour)
}

pub spec fn has_nothing_to_take(beams: [Beam], list: [Int], seed: Int, hour: Int) -> Bool {
  every at, beam in beams {
    every order: Order { not (list.has(at) and may_take(order, beam, seed, hour)) }
  }
}

pub spec fn is_out(crew: Crew, beams: [Beam]) -> Bool {
  any beam in beams { beam.job?.crew == crew }
}

// No painters are free while the list has a coat that they may take.
pub spec fn has_no_idlers(beams: [Beam], list: [Int], seed: Int, hour: Int) -> Bool {
  (is_out(:morag, beams) and is_out(:tam, beams)) or has_nothing_to_take(beams, list, seed, hour)
}

pub spec fn has_no_crew_twice(beams: [Beam]) -> Bool {
  every i, one in beams {
    every j, other in beams {
      i == j or one.job is none or one.job?.crew != other.job?.crew
    }
  }
}

// Whether all that has changed is that painters have begun a coat that they may take.
pub spec fn is_taken(before: Beam, after: Beam, seed: Int, hour: Int) -> Bool {
  job = after.job else return false
  job.is_from_list
    and job.hours_worked == 0
    and job.crew != :ishbel
    and may_take(job.order, before, seed, hour)
    and after.steel == before.steel
    and after.surface == before.surface
}

// The beam as an hour left it, before any painters took their next coat on it from the list.
pub spec fn before_taking(beam: Beam) -> Beam {
  if beam.job is some(job) and job.is_from_list and job.hours_worked == 0 {
    Beam(beam.steel, beam.surface)
  } else {
    beam
  }
}

// Whether any wet coat will be dry before the next shower.
pub spec fn beats_rain(surface: Surface, seed: Int, hour: Int) -> Bool {
  match surface {
    :wet_primer(left) | :wet_paint(left) => has_no_shower(seed, hour, max(0, left - 1))
    else => true
  }
}
