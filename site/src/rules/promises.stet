// What an hour may do to a beam, as README.md promises it. Only claims use this file. It spells out
// its cases and figures, so that a slip in the code's helpers or constants can't change it too.
import ./beam { Beam }

// Only a finished replacement brings steel back, and paint keeps what there is.
pub spec fn keeps_steel_rules(before: Beam, after: Beam) -> Bool {
  if before.job is some(job) and job.order == :replace {
    is_replacement_after(job.hours_worked + 1, after)
  } else if before.surface is :wet_paint(_) | :painted(_) {
    after.steel == before.steel
  } else {
    after.steel <= before.steel
  }
}

// There's a gap from the end of the riveters' first hour to the end of their fifth.
spec fn is_replacement_after(hours: Int, beam: Beam) -> Bool {
  if hours == 5 { return beam.steel == 10_000 and beam.job is none }

  beam.steel == 0 and beam.job is some(job) and job.order == :replace and job.hours_worked == hours
}

// A beam gains one coat at a time, from a crew, and never on top of a wet one.
pub spec fn keeps_coat_rules(before: Beam, after: Beam) -> Bool {
  gained = after.surface.coats() - before.surface.coats()
  gained <= 0 or (gained == 1 and before.job is not none and not before.surface.is_wet())
}
