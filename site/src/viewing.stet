// What the player has chosen to look at. None of it is saved.
import ./rules/survey
import ./session

// What the beams' colors show.
pub table Lens | label: Str {
  paintwork    | "Paintwork"
  load         | "Peak load"
  forces       | "Live forces"
}

pub var lens = Lens.paintwork
pub var selected: Int? = none

pub live handover = @selected.map(at => survey.handover(session.play.game, at))

pub fn set_lens(chosen: Lens) { @lens = chosen }

pub fn select(at: Int) { @selected = at }

pub fn select_urgent() { @selected = survey.most_urgent(session.play.game) }

pub fn deselect() { @selected = none }
