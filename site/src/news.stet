// What happened in an hour that the player would want to know.
import ./rules/crews { Crew }
import ./rules/game { Game }
import ./rules/surface { Surface }

// A sentence for each piece of work that was undone.
pub fn setbacks(before: Game, after: Game) -> List<Text> {
  before.positions().filter_map(at => {
    if before.beams[at].is_being_replaced() { return none }
    if before.beams[at].job?.order == :touch_up and after.beams[at].surface == :rusty {
      return "{after.name_of(at)} rusted over before it was touched up."
    }

    setback(before.beams[at].surface, after.beams[at].surface, after.name_of(at))
  })
}

fn setback(before: Surface, after: Surface, name: Str) -> Text? {
  if after.coats() >= before.coats() { return none }
  match before {
    :wet_primer(_) => "Rain washed the primer off {name}."
    :wet_paint(_) => "Rain washed the paint off {name}."
    :bare(_) => "{name} rusted over before it was primed."
    :primed(_) => "{name} rusted over before it was painted."
    :rusty | :mill_scale | :painted(_) => none
  }
}

// A crew that has gone straight on to list work doesn't count.
pub fn has_crew_finished(before: Game, after: Game) -> Bool {
  Crew.all.any(crew => before.place_of(crew) is not none and after.place_of(crew) is none)
}

test setback {
  :wet_primer(2), :rusty, "Top 1"      => "Rain washed the primer off Top 1."
  :primed(1), :rusty, "Top 1"          => "Top 1 rusted over before it was painted."
  :wet_primer(1), :primed(24), "Top 1" => none
}
