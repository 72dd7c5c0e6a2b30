// A slow model of the work list, which follows README.md's words and uses none of work_list.stet.
import random
import ./beam { Beam, suits }
import ./crews { Crew, Order }
import ./design { Design, Seed }
import ./game { Game }
import ./helpers { Turn, draw_turn, take_turn }
import ./weather

// `by_hand` says of each beam whether its latest job was ordered.
data Foreman { design: Design, hour: Int, beams: List<Beam>, by_hand: List<Bool>, list: List<Int> }

fn Foreman.is_free(self, crew: Crew) -> Bool { @beams.count(beam => beam.job?.crew == crew) == 0 }

fn Foreman.is_list_work(self, at: Int) -> Bool { @beams[at].job is not none and not @by_hand[at] }

fn Foreman.start(edit self, at: Int, crew: Crew, order: Order, by_hand: Bool) {
  @beams[at].assign(crew, order, is_from_list: not by_hand)
  @by_hand[at] = by_hand
}

// Every coat that may be taken, with its rank and its row.
fn Foreman.choices(self) -> List<(Int, Int, Order)> {
  showers = List.filled_by(4, ahead => weather.at(@design.seed, @hour + ahead) == :shower)
  var found = List<(Int, Int, Order)>()
  for row, at in @list {
    if @beams[at].job is not none or @beams[at].steel == 0 { continue }
    match @beams[at].surface {
      :bare(_) if not showers.has(true) => found.push((1, row, :prime))
      :primed(_) if not showers[..3].has(true) => found.push((2, row, :paint))
      :rusty | :mill_scale => found.push((3, row, :scrape))
      else => {}
    }
  }

  found
}

fn Foreman.keep_busy(edit self) {
  for crew in [Crew.morag, :tam] {
    (_, row, order) = @choices().min_by(choice => (choice.0, choice.1)) else return
    if @is_free(crew) { @start(copy @list[row], crew, order, false) }
  }
}

fn Foreman.send(edit self, at: Int, order: Order, spares: Int) -> Bool {
  if @is_list_work(at) { @beams[at].dismiss() }
  if order != :replace and not @is_free(:morag) and not @is_free(:tam) {
    lower = @list.reversed().first_where(other => @is_list_work(other)) else return false
    @beams[copy lower].dismiss()
  }

  crew: Crew = if order == :replace { :ishbel } else if @is_free(:morag) { :morag } else { :tam }
  if not @is_free(crew) or (order == :replace and spares == 0) { return false }
  if @beams[at].job is not none or not suits(order, @beams[at].surface) { return false }
  @start(at, crew, order, true)
  true
}

fn Foreman.wait(edit self) {
  sky = weather.at(@design.seed, @hour)
  for at in 0..@beams.size {
    was_wet = @beams[at].surface is :wet_paint(_)
    @beams[at] = @beams[at].after_hour(@design.exposures[at], sky)
    if was_wet and @beams[at].surface is :painted(_) { @list.retain(other => other != at) }
  }

  @hour += 1
}

// It's none if the move is refused.
fn Foreman.after(self, turn: Turn, spares: Int) -> Foreman? {
  var next = copy self
  match turn {
    :make(at, :add_to_list) if @list.size < 12 and not @list.has(at) => next.list.push(at)
    :make(at, :remove_from_list) if @list.has(at) => {
      next.list.retain(other => other != at)
      if @is_list_work(at) { next.beams[at].dismiss() }
    }
    :make(at, :move_in_list(row)) if @list.has(at) and row < @list.size => {
      others = @list.filter(other => other != at)
      next.list = others[..row] + [at] + others[row..]
    }
    :make(at, :send(order)) => if not next.send(at, order, spares) { return none }
    :make(at, :recall) => if @by_hand[at] and not @beams[at].is_cut_out() {
      next.beams[at].dismiss()
    }
    :wait => next.wait()
    else => return none
  }

  next.keep_busy()
  next
}

test "the crews do just what the model's do, through whole games" (seed: Seed, luck: u16) {
  set_time_limit(120s)
  var game = Game(seed), rng = random.new(luck)
  by_hand = game.beams.map(_ => false)
  var model = Foreman { design: game.design, hour: 0, beams: game.beams, by_hand, list: [] }
  loop {
    turn = draw_turn(game, edit rng)
    expected = model.after(turn, game.spares)
    expect take_turn(edit game, turn) == (expected is not none)
    if game.line == :closed { return }

    if expected is some(next) { model = next }
    expect game.list == model.list and game.beams == model.beams
  }
}

test "rain never spoils a coat from the list, whatever else is ordered" (seed: Seed, luck: u16) {
  set_time_limit(120s)
  var game = Game(seed), rng = random.new(luck)
  var is_from_list = game.beams.map(_ => false)
  while game.line != :closed {
    before = copy game.beams
    turn = draw_turn(game, edit rng)
    _ = take_turn(edit game, turn)
    for at, was in before {
      has_lost_coat = game.beams[at].surface.coats() < was.surface.coats()
      if not was.surface.is_wet() {
        is_from_list[at] = was.has_list_work()
      } else if is_from_list[at] {
        expect was.is_being_replaced() or not has_lost_coat
      }
    }
  }
}
