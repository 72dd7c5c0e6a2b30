// How the page puts the game's facts into words.
import ./rules/beam { Beam }
import ./rules/crews { Order }
import ./rules/game { Game, Refusal, trains_per_spare }
import ./rules/outcomes { Outcome }
import ./rules/surface { Surface, paint_percent }
import ./rules/survey

const first_hour_of_day = 6

pub fn hour_of_day(hour: Int) -> Int { (hour + first_hour_of_day) % 24 }

pub fn day(hour: Int) -> Int { (hour + first_hour_of_day) / 24 + 1 }

pub fn clock(hour: Int) -> Text { "{hour_of_day(hour).zero_pad(2)}:00" }

pub fn hours(count: Int) -> Text { count.with_noun("hour", "hours") }

pub fn load(percent: Int) -> Text {
  if percent == survey.off_the_scale { "{percent}%+" } else { "{percent}%" }
}

pub fn condition(beam: Beam, exposure: u8) -> Text {
  if beam.is_cut_out() {
    return "Cut out. It can bear nothing until the new one is in."
  }

  if beam.steel == 0 { return "Rusted through. Only a replacement can help it." }

  daily_loss = beam.daily_loss(exposure).to_fixed(1)
  match beam.surface {
    :rusty => "Rusting by {daily_loss}% a day, and faster in bad weather."
    :mill_scale => "New, but rusting by {daily_loss}% a day. It needs all three coats."
    :bare(left) => "Scraped. It rusts over in {hours(left)} unless it's primed."
    :wet_primer(left) => "The primer is wet for {hours(left)} more."
    :primed(left) => "Primed. It rusts over in {hours(left)} unless it's painted."
    :wet_paint(left) => "The paint is wet for {hours(left)} more."
    :painted(life) => "Losing no steel. {paint_percent(life)}% of its paint is left."
  }
}

pub fn refusal(reason: Refusal, order: Order, surface: Surface) -> Text {
  match reason {
    :closed => "The bridge is closed"
    :occupied => "A crew is already here"
    :no_crew if order == :replace => "The riveters are busy"
    :no_crew => "Both painting crews are busy"
    :no_spare => "No spare beams. One comes every {trains_per_spare} trains"
    :out_of_order => match surface.next_coat() {
      some(coat) => "The next step is to {coat.name} it"
      none if surface.has_paint() => "It's already painted"
      none => "The primer has to dry first"
    }
  }
}

pub fn outcome(expected: Outcome, game: Game) -> Text {
  match expected {
    :scraped(hour) => "Scraped by {clock(hour)}"
    :dry(hour) => "Dry by {clock(hour)}"
    :touched_up(hour) => "Touched up by {clock(hour)}"
    :primer_washed_off(hour) => "Rain at {clock(hour)} will wash off the primer"
    :paint_washed_off(hour) => "Rain at {clock(hour)} will wash off the paint"
    :rusted_in_shower(hour) => "It will rust over at {clock(hour)}, while rain stops work"
    :rusted_during_work(hour) => "It will rust over at {clock(hour)}, before the work is done"
    :replaced_with_no_hold(hour) => "In by {clock(hour)}. Trains can still cross"
    :replaced_with_hold(hour) => "In by {clock(hour)}. A train will have to wait"
    :frees_train(hour, crossing_hour, holds_later_train) => {
      later = if holds_later_train { ". A later train will have to wait" } else { "" }
      "In by {clock(hour)}. The train can cross at {clock(crossing_hour)}{later}"
    }
    :still_held(hour, worst) =>
      "In by {clock(hour)}, but the train would still overload {game.name_of(worst)}"
    :too_late(hour) => "The bridge would still close at {clock(hour)}"
  }
}

expect (day(17), clock(17)) == (1, "23:00") and (day(18), clock(18)) == (2, "00:00")
