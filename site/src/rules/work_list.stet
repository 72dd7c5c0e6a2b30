// What the painters do with their work list. A list has its beams' positions, from the top row
// down.
import ./beam { Beam, suits }
import ./crews { Crew, Order, Trade }
import ./design { Design }
import ./list_promises {
  has_no_crew_twice, has_no_idlers, has_no_shower, has_nothing_to_take, is_out, is_taken, may_take,
}
import ./surface { paint_drying_hours, primer_drying_hours }
import ./weather

pub const most_listed = 12

data Task { at: Int, order: Order }

fn is_free(crew: Crew, beams: [Beam]) -> Bool { beams.all(beam => beam.crew() != crew) }

fn free_crew(trade: Trade, beams: [Beam]) -> Crew? {
  Crew.all.first_where(crew => crew.trade == trade and is_free(crew, beams))
}

// Whether there's no shower in this hour, or in this many after it.
fn stays_dry(seed: Int, hour: Int, drying_hours: Size) -> Bool {
  claim result == has_no_shower(seed, hour, drying_hours)

  for ahead in 0..=drying_hours {
    if weather.at(seed, hour + ahead) == :shower { return false }
  }

  true
}

fn highest_needing(order: Order, beams: [Beam], list: [Int]) -> Int? {
  list.first_where(at => {
    beams[at].job is none and beams[at].steel > 0 and suits(order, beams[at].surface)
  })
}

fn next_task(beams: [Beam], list: [Int], seed: Int, hour: Int) -> Task? {
  claim if result is some(task) {
    list.has(task.at)
      and beams.get(task.at) is some(beam)
      and may_take(task.order, beam, seed, hour)
  } else {
    has_nothing_to_take(beams, list, seed, hour)
  }

  if highest_needing(:prime, beams, list) is some(at)
      and stays_dry(seed, hour, primer_drying_hours) {
    return Task { at, order: :prime }
  }

  if highest_needing(:paint, beams, list) is some(at)
      and stays_dry(seed, hour, paint_drying_hours) {
    return Task { at, order: :paint }
  }

  Task { at: try highest_needing(:scrape, beams, list), order: :scrape }
}

spec fn has_only_taken(before: [Beam], after: [Beam], list: [Int], seed: Int, hour: Int) -> Bool {
  after.size == before.size and every at, beam in before {
    after[at] == beam or (list.has(at) and is_taken(beam, after[at], seed, hour))
  }
}

// Each free painting crew takes a coat, if there's one that it may.
pub fn hand_out(edit beams: List<Beam>, list: [Int], seed: Int, hour: Int) {
  claim has_only_taken(old beams, beams, list, seed, hour)
  claim has_no_idlers(beams, list, seed, hour)
  claim if has_no_crew_twice(old beams) { has_no_crew_twice(beams) }

  offer(:morag, edit beams, list, seed, hour)
  offer(:tam, edit beams, list, seed, hour)
}

fn offer(crew: Crew, edit beams: List<Beam>, list: [Int], seed: Int, hour: Int) {
  proved require crew != :ishbel
  claim has_only_taken(old beams, beams, list, seed, hour)
  claim is_out(crew, beams) or has_nothing_to_take(beams, list, seed, hour)
  claim if has_no_crew_twice(old beams) { has_no_crew_twice(beams) }

  if not is_free(crew, beams) { return }

  task = next_task(beams, list, seed, hour) else return
  beams[task.at].assign(crew, task.order, is_from_list: true)
}

// Takes crews off list work as an order by hand needs, and returns the crew that's to carry it out.
pub fn make_way(edit beams: List<Beam>, list: [Int], at: Int, trade: Trade) -> Crew {
  proved require has_no_crew_twice(beams)
  proved require every beam in beams {
    if beam.has_list_work() { beam.crew() != :ishbel }
  }

  proved require any crew: Crew {
    crew.trade == trade and every beam in beams { not (beam.crew() == crew and beam.has_order()) }
  }

  claim result.trade == trade and not is_out(result, beams)
  claim beams.size == old beams.size and every i, beam in old beams {
    beams[i] == beam or (beam.has_list_work() and beams[i] == Beam(beam.steel, beam.surface))
  }

  if beams[at].has_list_work() { beams[at].dismiss() }
  if free_crew(trade, beams) is some(crew) { return crew }

  lowest = list.last_where(other => beams[other].has_list_work()) else panic("no crew can be had")
  crew = beams[lowest].crew() else panic("list work has a crew")
  beams[lowest].dismiss()
  crew
}

// Every beam gets an hour of weather and work, and those whose paint has dried leave the list.
pub fn pass_hour(edit beams: List<Beam>, edit list: List<Int>, design: Design, hour: Int) {
  sky = weather.at(design.seed, hour)
  after = List.filled_by(beams.size, i => beams[i].after_hour(design.exposures[i], sky))
  list.retain(at => not (beams[at].surface is :wet_paint(_) and after[at].surface is :painted(_)))
  beams = after
}
