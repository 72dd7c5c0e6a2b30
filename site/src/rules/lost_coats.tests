import ./crews { Order }
import ./surface { Surface }
import ./weather { Weather }

fn lost(surface: Surface, order: Order?, sky: Weather) -> LostCoat? {
  var beam = Beam(9000, surface)
  if order is some(given) {
    beam.assign(if given == :replace { :ishbel } else { :morag }, given)
  }

  in_hour(beam, beam.after_hour(20, sky))
}

test lost {
  :wet_primer(2), none, :shower    => :primer_washed_off
  :wet_paint(2), none, :shower     => :paint_washed_off
  :bare(1), :prime, :shower        => :rusted_before_priming
  :primed(1), none, :fair          => :rusted_before_painting
  :painted(20), :touch_up, :fair   => :rusted_before_touch_up
  :painted(21), :touch_up, :fair   => none
  :painted(20), none, :fair        => none
  :wet_primer(1), none, :fair      => none
  :wet_paint(2), :replace, :shower => none
}
