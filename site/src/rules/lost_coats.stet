// Why a beam lost a coat, for both the warning beforehand and the notice afterwards.
import ./beam { Beam }

pub type LostCoat =
  | primer_washed_off
  | paint_washed_off
  | rusted_before_priming
  | rusted_before_painting
  | rusted_before_touch_up

// What was lost in the hour from `before` to `after`. It's none if no work was undone, as when old
// paint just wears through, or riveters cut the beam out.
pub fn in_hour(before: Beam, after: Beam) -> LostCoat? {
  if before.is_being_replaced() or after.surface.coats() >= before.surface.coats() { return none }
  match before.surface {
    :wet_primer(_) => :primer_washed_off
    :wet_paint(_) => :paint_washed_off
    :bare(_) => :rusted_before_priming
    :primed(_) => :rusted_before_painting
    :painted(_) if before.job?.order == :touch_up => :rusted_before_touch_up
    :painted(_) | :rusty | :mill_scale => none
  }
}
