// What happened in an hour that the player would want to know.
import ./rules/crews { Crew }
import ./rules/game { Game }
import ./rules/lost_coats { LostCoat }

// A sentence for each piece of work that was undone.
pub fn setbacks(before: Game, after: Game) -> List<Text> {
  before.positions().filter_map(at => {
    sentence(try lost_coats.in_hour(before.beams[at], after.beams[at]), after.name_of(at))
  })
}

fn sentence(lost: LostCoat, name: Str) -> Text {
  match lost {
    :primer_washed_off => "Rain washed the primer off {name}."
    :paint_washed_off => "Rain washed the paint off {name}."
    :rusted_before_priming => "{name} rusted over before it was primed."
    :rusted_before_painting => "{name} rusted over before it was painted."
    :rusted_before_touch_up => "{name} rusted over before it was touched up."
  }
}

// A crew that has gone straight on to list work doesn't count.
pub fn has_crew_finished(before: Game, after: Game) -> Bool {
  Crew.all.any(crew => before.place_of(crew) is not none and after.place_of(crew) is none)
}
