// One bridge's life, an hour at a time: the trains, the signal, and the orders to the crews.
//
// The claims spell out the figures that players are promised, so that a slip in a constant can't
// change both the code and what's claimed of it.
import ./beam { Beam, suits }
import ./crews { Activity, Crew, Order, Trade }
import ./design { Design, Seed }
import ./list_promises { beats_rain, before_taking, has_no_idlers, is_due }
import ./loading
import ./neglect
import ./promises {
  keeps_coat_rules, keeps_painter_rules, keeps_rust_rules, keeps_steel_rules, keeps_surface_rules,
}
import ./trains { Train }
import ./weather
import ./work_list { most_listed }

// A train takes an hour to cross, and the next is due this long after it's over.
pub const hours_between_trains = 2

// The bridge closes when a train has been held for this long.
pub const patience_hours = 12

// A barge brings a spare beam each time this many more trains have crossed.
pub const trains_per_spare = 8
const first_spares = 2

// What the next train is doing.
pub type Line = due(hour: Int) | held(since: Int) | crossing | closed

pub type Refusal = closed | occupied | out_of_order | no_crew | no_spare

pub type ListRefusal = closed | full | listed | not_listed | no_such_row

// For each beam, `strengths` has what it can bear now, and `forces` has the most that the next
// train would ask of it. Both are in kilonewtons. `list` is the painters' work list.
pub type Game {
  pub readonly design: Design,
  pub readonly beams: List<Beam>,
  pub readonly strengths: List<Int>,
  pub readonly forces: List<Int>,
  pub readonly hour: Int = 0,
  pub readonly line: Line = :due(1),
  pub readonly carried: Int = 0,
  pub readonly spares: Int = first_spares,
  pub readonly list: List<Int> = [],
}
  claim @beams.size == @strengths.size == @forces.size == @design.strengths.size
  claim every strength in @design.strengths { strength >= 0 }
  // No train is ever on a bridge that it would overload, and none is kept from a sound one.
  claim if @line == :crossing {
    every i, force in @forces { force <= @strengths[i] }
  }
  claim if @line is :held(_) | :closed {
    any i, force in @forces { force > @strengths[i] }
  }
  claim if @line is :due(due_hour) { @hour < due_hour <= @hour + hours_between_trains }
  // No train is still waiting after 12 hours.
  claim if @line is :held(since) { since <= @hour < since + 12 }
  // The signal's figures are always for the steel that's there now, and for the train that's next.
  claim every i, beam in @beams { @strengths[i] == @design.strengths[i] * beam.steel / 10_000 }
  claim @forces
    == loading.peak_forces(@design.frame, @strengths, trains.numbered(@design.seed, @carried))
  // No crew is in two places at once.
  claim every i, one in @beams {
    every j, other in @beams {
      i == j or one.job is none or one.job?.crew != other.job?.crew
    }
  }
  // Only the riveters replace a beam, and they do nothing else.
  claim every beam in @beams {
    if beam.job is some(job) { (job.crew.trade == :riveters) == (job.order == :replace) }
  }
  // A touch-up is only ever ordered by hand, and its crew is only ever on dry paint.
  claim every beam in @beams {
    if beam.job is some(job) and job.order == :touch_up {
      not job.is_from_list and beam.surface is :painted(_)
    }
  }
  claim @spares >= 0
  // The list has at most 12 beams, and none of them twice.
  claim @list.size <= 12 and every row, at in @list {
    0 <= at < @beams.size and every higher in 0..row { @list[higher] != at }
  }
  // List work is one coat on a listed beam, in weather that will let it dry.
  claim every at, beam in @beams {
    if beam.job is some(job) and job.is_from_list {
      @list.has(at) and is_due(job.order, beam.surface, @design.seed, @hour)
    }
  }
  claim @line == :closed or has_no_idlers(@beams, @list, @design.seed, @hour)
  // A closed bridge never changes again, and a game never moves to another bridge.
  claim every method {
    if old @line == :closed { identical(self, old self) }
  }
  claim every method { identical(@design, old @design) }
  // No order touches the clock, the signal, the score or the metal.
  claim every method except [advance] {
    @hour == old @hour
      and @line == old @line
      and @carried == old @carried
      and is_same_metal(old @beams, @beams)
  }

pub fn strengths_of(design: Design, beams: [Beam]) -> List<Int> {
  List.filled_by(beams.size, i => beams[i].strength(design.strengths[i]))
}

pub fn forces_of(design: Design, strengths: [Int], train_number: Int) -> List<Int> {
  loading.peak_forces(design.frame, strengths, trains.numbered(design.seed, train_number))
}

pub fn Game.new(seed: Seed) -> Game {
  design = Design(seed)
  Game.of(design, neglect.first_beams(design))
}

// A game that starts with its beams in this condition.
pub fn Game.of(design: Design, beams: [Beam]) -> Game {
  require beams.size == design.strengths.size and beams.all(beam => beam.job is none)
  require design.strengths.all(strength => strength >= 0)
  claim identical(result.design, design) and result.beams == beams
  claim result.hour == 0 and result.line == :due(1) and result.carried == 0 and result.spares == 2

  strengths = strengths_of(design, beams)
  Game { design, beams, strengths, forces: forces_of(design, strengths, 0) }
}

pub fn Game.name_of(self, at: Int) -> Text { @design.frame.members[at].name }

// The train that's due, held or crossing.
pub fn Game.train(self) -> Train { trains.numbered(@design.seed, @carried) }

pub fn Game.weather(self, hours_ahead: Int = 0) -> weather.Weather {
  weather.at(@design.seed, @hour + hours_ahead)
}

pub fn Game.positions(self) -> List<Int> { List.filled_by(@beams.size, at => Int(at)) }

// The beams that the next train would overload.
pub fn Game.overloaded(self) -> List<Int> {
  claim every at, force in @forces { result.has(at) == (force > @strengths[at]) }

  @positions().filter(at => @forces[at] > @strengths[at])
}

// The position of the beam that a crew is on.
pub fn Game.place_of(self, crew: Crew) -> Int? { @beams.find_where(beam => beam.crew() == crew) }

pub fn Game.activity(self, at: Int) -> Activity? { @beams[at].activity(@weather()) }

// A crew on list work can be had as well as a free one.
fn Game.has_crew_for(self, trade: Trade) -> Bool {
  Crew.all.any(crew => {
    crew.trade == trade and not @beams.any(beam => beam.crew() == crew and beam.has_order())
  })
}

pub fn Game.refusal(self, at: Int, order: Order) -> Refusal? {
  if @line == :closed { return :closed }
  if @beams[at].has_order() { return :occupied }
  if not suits(order, @beams[at].surface) { return :out_of_order }
  if order == :replace and @spares == 0 { return :no_spare }
  if not @has_crew_for(order.trade) { return :no_crew }
  none
}

spec fn is_same_metal(before: [Beam], after: [Beam]) -> Bool {
  after.size == before.size and every i, beam in before {
    after[i].steel == beam.steel and after[i].surface == beam.surface
  }
}

// Any other beam is as it was, unless it's listed and list work has begun or ended on it.
spec fn differs_only_at(at: Int, before: [Beam], after: [Beam], list: [Int]) -> Bool {
  after.size == before.size and every i, beam in before {
    i == at
      or after[i] == beam
      or (list.has(i) and not beam.has_order() and not after[i].has_order())
  }
}

// Sends a crew to a beam, or fails with a Refusal.
pub fn Game.send(edit self, at: Int, order: Order) {
  spec has_crew = any crew: Crew {
    crew.trade == order.trade
      and every beam in old @beams { beam.crew() != crew or beam.job?.is_from_list == true }
  }

  spec is_wanted = old @beams.get(at) is some(beam)
    and beam.job?.is_from_list != false
    and suits(order, beam.surface)
  spec cost = if order == :replace { 1 } else { 0 }

  // An order is refused only for a reason, never for list work, and just when the page has disabled
  // its button.
  claim succeeds == (old @line != :closed and is_wanted and has_crew and old @spares >= cost)
  claim succeeds == (old @refusal(at, order) is none)
  claim if fails { identical(self, old self) }

  // The job starts from nothing, and a replacement uses one spare.
  claim differs_only_at(at, old @beams, @beams, @list) and @list == old @list
  claim if succeeds {
    @beams[at].job is some(job)
      and job.order == order
      and job.hours_worked == 0
      and not job.is_from_list
  }

  claim if succeeds { @spares == old @spares - cost }

  if @refusal(at, order) is some(reason) { fail reason }
  crew = work_list.make_way(edit @beams, @list, at, order.trade)
  @beams[at].assign(crew, order)
  if order == :replace { @spares -= 1 }
  work_list.hand_out(edit @beams, @list, @design.seed, @hour)
}

// Riveters can't leave a gap in the bridge, and list work would only be taken up again.
pub fn Game.can_recall(self, at: Int) -> Bool {
  claim result
    == (@line != :closed
      and @beams[at].job is some(job)
      and not job.is_from_list
      and (job.order != :replace or job.hours_worked == 0))

  @line != :closed and @beams[at].has_order() and not @beams[at].is_cut_out()
}

pub fn Game.recall(edit self, at: Int) {
  claim if old @can_recall(at) {
    before_taking(@beams[at]).job is none
  } else {
    identical(self, old self)
  }

  claim differs_only_at(at, old @beams, @beams, @list) and @list == old @list

  // Riveters bring their spare back.
  claim if old @can_recall(at) {
    @spares == old @spares + (if old @beams[at].job?.order == :replace { 1 } else { 0 })
  }

  if not @can_recall(at) { return }
  if @beams[at].is_being_replaced() { @spares += 1 }
  @beams[at].dismiss()
  work_list.hand_out(edit @beams, @list, @design.seed, @hour)
}

pub fn Game.refusal_to_add(self, at: Int) -> ListRefusal? {
  if @line == :closed { return :closed }
  if @list.has(at) { return :listed }
  if @list.size == most_listed { return :full }
  none
}

pub fn Game.add_to_list(edit self, at: Int) {
  require 0 <= at < @beams.size
  claim succeeds == (old @line != :closed and old @list.size < 12 and not (old @list).has(at))
  claim if fails { identical(self, old self) } else { @list == old @list + [at] }
  claim @spares == old @spares
  claim every i, beam in old @beams { beam.job is none or @beams[i] == beam }

  if @refusal_to_add(at) is some(reason) { fail reason }
  @list.push(at)
  work_list.hand_out(edit @beams, @list, @design.seed, @hour)
}

pub fn Game.remove_from_list(edit self, at: Int) {
  claim succeeds == (old @line != :closed and (old @list).has(at))
  claim if fails { identical(self, old self) }
  claim if succeeds {
    every other: Int { @list.has(other) == (other != at and (old @list).has(other)) }
  }

  claim @spares == old @spares
  claim every i, beam in old @beams {
    beam.job is none or @beams[i] == beam or (i == at and beam.has_list_work())
  }

  if @line == :closed { fail ListRefusal.closed }
  row = @list.find(at) else fail ListRefusal.not_listed
  @list.remove(row)
  if @beams[at].has_list_work() { @beams[at].dismiss() }
  work_list.hand_out(edit @beams, @list, @design.seed, @hour)
}

// The top row is 0.
pub fn Game.move_in_list(edit self, at: Int, new_row: Int) {
  claim succeeds == (old @line != :closed and (old @list).has(at) and 0 <= new_row < old @list.size)
  claim if fails { identical(self, old self) } else { @list[new_row] == at }
  claim every other: Int { @list.has(other) == (old @list).has(other) }

  // Moving a row interrupts nobody.
  claim @beams == old @beams and @spares == old @spares

  if @line == :closed { fail ListRefusal.closed }
  row = @list.find(at) else fail ListRefusal.not_listed
  if not (0 <= new_row < @list.size) { fail ListRefusal.no_such_row }
  @list.remove(row)
  @list.insert(new_row, at)
}

// Steel changes only on the hour, so a train finds the bridge as the signal judged it.
pub fn Game.advance(edit self) {
  spec is_open = old @line != :closed
  claim @beams.size == old @beams.size
  claim if is_open {
    every i, before in old @beams { keeps_steel_rules(before, before_taking(@beams[i])) }
  }

  claim every i, before in old @beams { keeps_coat_rules(before, @beams[i]) }
  claim @carried == old @carried + (if old @line == :crossing { 1 } else { 0 })
  claim if is_open { @hour == old @hour + 1 }
  claim @spares == old @spares + (if @carried > old @carried and @carried % 8 == 0 { 1 } else { 0 })

  // Each beam meets its own spray, in the weather that was forecast for this hour.
  claim if is_open {
    every i, before in old @beams {
      keeps_surface_rules(before, @beams[i], @design.exposures[i], old @weather())
        and keeps_rust_rules(before, @beams[i], @design.exposures[i], old @weather())
    }
  }

  claim if is_open {
    every i, before in old @beams {
      keeps_painter_rules(before, before_taking(@beams[i]), old @weather())
    }
  }

  // Rain never spoils a coat from the list. It goes on with time to dry, and a wet coat that has
  // time to dry is still there an hour later, with time to dry, unless riveters have cut it out.
  claim if is_open {
    every i, before in old @beams {
      if before.has_list_work() { beats_rain(@beams[i].surface, @design.seed, @hour) }
    }
  }

  claim if is_open {
    every i, before in old @beams {
      if before.surface.is_wet() and beats_rain(before.surface, @design.seed, old @hour) {
        beats_rain(@beams[i].surface, @design.seed, @hour)
          and (before.is_being_replaced() or @beams[i].surface.coats() == before.surface.coats())
      }
    }
  }

  // A beam leaves the list just when wet paint on it dries.
  claim every i, before in old @beams {
    @list.has(i)
      == ((old @list).has(i)
        and not (before.surface is :wet_paint(_) and @beams[i].surface is :painted(_)))
  }

  // Whatever the rules of steel allow, a beam gets stronger only as its riveters finish.
  claim every i, before in old @beams {
    if @strengths[i] > (old @strengths)[i] {
      before.is_cut_out()
        and before_taking(@beams[i]).job is none
        and @strengths[i] == @design.strengths[i]
    }
  }

  // A crossing lasts an hour. A train that's due is never put off, and never goes early.
  claim if old @line == :crossing { @line == :due(@hour + 2) }
  claim if @line is :due(_) { @line == old @line or old @line == :crossing }
  claim if old @line is :due(due_hour) and @hour < due_hour { @line == old @line }

  // A hold is timed from the hour when its train was due, and only its 12th closes the bridge.
  claim if @line is :held(since) { old @line == :held(since) or old @line == :due(since) }
  claim if @line == :closed and is_open { old @line is :held(since) and @hour == since + 12 }

  if @line == :closed { return }
  if @line == :crossing {
    @carried += 1
    if @carried % trains_per_spare == 0 { @spares += 1 }
  }

  work_list.pass_hour(edit @beams, edit @list, @design, @hour)
  @strengths = strengths_of(@design, @beams)
  @forces = forces_of(@design, @strengths, @carried)
  @hour += 1
  @line = next_line(@line, @hour, is_safe(@forces, @strengths))
  if @line != :closed { work_list.hand_out(edit @beams, @list, @design.seed, @hour) }
}

// Plays on to this hour, or to the closing if that comes first.
pub fn run_until(edit game: Game, hour: Int) {
  while game.hour < hour and game.line != :closed { game.advance() }
}

fn is_safe(forces: [Int], strengths: [Int]) -> Bool {
  require forces.size == strengths.size
  claim result == every i, force in forces { force <= strengths[i] }

  for i, force in forces {
    if force > strengths[i] { return false }
  }

  true
}

fn next_line(line: Line, hour: Int, may_cross: Bool) -> Line {
  match line {
    :closed => :closed
    :crossing => :due(hour + hours_between_trains)
    :due(due_hour) if hour < due_hour => line
    :due(_) | :held(_) if may_cross => :crossing
    :due(_) => :held(hour)
    :held(since) => if hour - since >= patience_hours { :closed } else { line }
  }
}
