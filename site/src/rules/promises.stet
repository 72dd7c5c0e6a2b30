// What an hour may do to a beam, as README.md promises it. Only claims use this file. It spells out
// its cases and figures, so that a slip in the code's helpers or constants can't change it too.
import ./beam { Beam }
import ./crews { Order }
import ./surface { Surface }
import ./weather { Weather }

// Only a finished replacement brings steel back, and paint keeps what there is.
pub spec fn keeps_steel_rules(before: Beam, after: Beam) -> Bool {
  if before.job is some(job) and job.order == :replace {
    is_replacement_after(job.hours_worked + 1, after)
  } else if before.surface is :wet_paint(_) | :painted(_) {
    after.steel == before.steel
  } else {
    after.steel <= before.steel
  }
}

// There's a gap from the end of the riveters' first hour to the end of their fifth.
spec fn is_replacement_after(hours: Int, beam: Beam) -> Bool {
  if hours == 5 { return beam.steel == 10_000 and beam.job is none }

  beam.steel == 0 and beam.job is some(job) and job.order == :replace and job.hours_worked == hours
}

// A beam gains one coat at a time, from a crew, and never on top of a wet one.
pub spec fn keeps_coat_rules(before: Beam, after: Beam) -> Bool {
  gained = after.surface.coats() - before.surface.coats()
  gained <= 0 or (gained == 1 and before.job is not none and not before.surface.is_wet())
}

// A surface changes by its crew's work, or else by the weather, and in no other way.
pub spec fn keeps_surface_rules(before: Beam, after: Beam, exposure: u8, sky: Weather) -> Bool {
  if before.job?.order == :replace { return after.surface == :mill_scale }
  if fresh_coat(before, sky) is some(coat) { return after.surface == coat }

  has_aged(before.surface, after.surface, salt(exposure, sky), sky == :shower)
}

// The coat that a beam's crew finishes in this hour. Scraping takes two hours in any weather.
// Primer and paint each take one without rain, and a touch-up takes three.
spec fn fresh_coat(beam: Beam, sky: Weather) -> Surface? {
  job = try beam.job
  match (beam.surface, job.order) {
    (:rusty | :mill_scale, :scrape | :all_coats) if job.hours_worked > 0 => :bare(8)
    (:bare(_), :prime | :all_coats) if sky != :shower => :wet_primer(3)
    (:primed(_), :paint | :all_coats) if sky != :shower => :wet_paint(2)
    (:painted(_), :touch_up) if sky != :shower and job.hours_worked >= 2 => :painted(3000)
    else => none
  }
}

// Rain washes off only a wet coat. A dry one lasts until its hours or its life have run out.
spec fn has_aged(before: Surface, after: Surface, wear: Int, is_raining: Bool) -> Bool {
  match (before, after) {
    (:rusty, :rusty) | (:mill_scale, :mill_scale) => true
    (:wet_primer(_), _) if is_raining => after == :rusty
    (:wet_paint(_), _) if is_raining => after == :primed(24)
    (:bare(was), :bare(left)) | (:primed(was), :primed(left)) => 0 < left == was - 1
    (:wet_primer(was), :wet_primer(left)) | (:wet_paint(was), :wet_paint(left)) =>
      0 < left == was - 1
    (:bare(was) | :primed(was), :rusty) => was <= 1
    (:wet_primer(was), :primed(24)) | (:wet_paint(was), :painted(3000)) => was <= 1
    (:painted(was), :painted(left)) => 0 < left == was - wear
    (:painted(was), :rusty) => was <= wear
    else => false
  }
}

// Painters stay just as long as their order has work left, and an hour of scraping or of touching
// up counts once.
pub spec fn keeps_painter_rules(before: Beam, after: Beam, sky: Weather) -> Bool {
  job = before.job else return after.job is none
  if job.order == :replace { return true }
  if not has_work_left(job.order, after.surface) { return after.job is none }
  if fresh_coat(before, sky) is some(:painted(_)) { return after.job is none }

  kept = after.job else return false
  if fresh_coat(before, sky) is not none { return kept.hours_worked == 0 }

  has_scraped = before.surface is :rusty | :mill_scale and job.order is :scrape | :all_coats
  has_touched_up = before.surface is :painted(_) and job.order == :touch_up and sky != :shower
  kept.hours_worked == job.hours_worked + (if has_scraped or has_touched_up { 1 } else { 0 })
}

spec fn has_work_left(order: Order, surface: Surface) -> Bool {
  match surface {
    :rusty | :mill_scale => order is :scrape | :all_coats
    :bare(_) => order is :prime | :all_coats
    :wet_primer(_) => order == :all_coats
    :primed(_) => order is :paint | :all_coats
    :wet_paint(_) => false
    :painted(_) => order == :touch_up
  }
}

// A rusty beam loses all that the salt can take, a new or scraped one half, a primed one a quarter.
pub spec fn keeps_rust_rules(before: Beam, after: Beam, exposure: u8, sky: Weather) -> Bool {
  if before.job?.order == :replace { return true }

  loss = match before.surface {
    :rusty => salt(exposure, sky)
    :mill_scale | :bare(_) => salt(exposure, sky) / 2
    :wet_primer(_) | :primed(_) => salt(exposure, sky) / 4
    :wet_paint(_) | :painted(_) => 0
  }

  after.steel == max(0, before.steel - loss)
}

spec fn salt(exposure: u8, sky: Weather) -> Int {
  match sky {
    :fair => exposure
    :shower => 2 * exposure
    :gale => 3 * exposure
  }
}

spec fn after_hours(beam: Beam, exposure: u8, skies: [Weather]) -> Beam {
  sky = skies.first() else return beam
  after_hours(beam.after_hour(exposure, sky), exposure, skies[1..])
}

// Paint is worth putting on. In any run of weather, it keeps all of a beam's steel for at least as
// long as it would stand up to a gale.
pub proof fn dry_paint_lasts(beam: Beam, exposure: u8, skies: [Weather]) {
  require beam.job is none
  require beam.surface is :painted(life) and life > skies.size * salt(exposure, :gale)
  claim after_hours(beam, exposure, skies).steel == beam.steel

  if skies.size > 0 {
    dry_paint_lasts(beam.after_hour(exposure, skies[0]), exposure, skies[1..])
  }
}

// A touch-up is no way around the coats, and does a beam no harm. An hour of it leaves the beam as
// it would be with no crew, or else with fresh paint where it already had dry paint.
pub proof fn touching_up_only_renews_paint(beam: Beam, exposure: u8, sky: Weather) {
  require beam.job?.order == :touch_up

  spec touched = beam.after_hour(exposure, sky)
  spec left_alone = Beam(beam.steel, beam.surface).after_hour(exposure, sky)
  claim touched.steel == left_alone.steel
  claim touched.surface == left_alone.surface
    or (beam.surface is :painted(_) and touched.surface == :painted(3000))
}
