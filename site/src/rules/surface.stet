// What's on the outside of a beam, and the order in which coats go on.

// Scraping counts as the first coat. `hours` is how long a crew takes over it.
pub table Coat | place: Int | hours: Int {
  scrape       | 1          | 2
  prime        | 2          | 1
  paint        | 3          | 1
}

pub const primer_drying_hours = 3
pub const paint_drying_hours = 2

// An unfinished job rusts over after this long.
pub const bare_hours = 8
pub const primed_hours = 24

// This much spray wears a coat of paint away.
pub const paint_life = 3000

// How much dry paint is left. It rounds up, so that no painted beam reads 0%.
pub fn paint_percent(life: u16) -> Int { (Int(life) * 100).ceil_div(paint_life) }

pub type Surface =
  | rusty
  | mill_scale
  | bare(hours_left: u8)
  | wet_primer(hours_left: u8)
  | primed(hours_left: u8)
  | wet_paint(hours_left: u8)
  | painted(life: u16)

// How many of the three coats count so far.
pub fn Surface.coats(self) -> Int {
  match self {
    :rusty | :mill_scale => 0
    :bare(_) => 1
    :wet_primer(_) | :primed(_) => 2
    :wet_paint(_) | :painted(_) => 3
  }
}

pub fn Surface.is_wet(self) -> Bool { self is :wet_primer(_) | :wet_paint(_) }

pub fn Surface.has_paint(self) -> Bool { self is :wet_paint(_) | :painted(_) }

pub fn Surface.has_dry_paint(self) -> Bool { self is :painted(_) }

// The one coat that can go on now, if any can.
pub fn Surface.next_coat(self) -> Coat? {
  match self {
    :rusty | :mill_scale => :scrape
    :bare(_) => :prime
    :primed(_) => :paint
    :wet_primer(_) | :wet_paint(_) | :painted(_) => none
  }
}

// A coat that's out of order, or that would go on a wet one, changes nothing.
pub fn Surface.coated(self, coat: Coat) -> Surface {
  spec is_next = coat.place == @coats() + 1 and not @is_wet()
  claim if is_next { result.coats() == coat.place } else { result == self }
  claim if is_next and coat != :scrape { result.is_wet() }

  if @next_coat() != coat { return self }
  match coat {
    :scrape => :bare(bare_hours)
    :prime => :wet_primer(primer_drying_hours)
    :paint => :wet_paint(paint_drying_hours)
  }
}

// The surface after an hour in the open.
pub fn Surface.weathered(self, spray: u16, is_raining: Bool) -> Surface {
  claim result.coats() <= @coats()
  claim if @is_wet() { (result.coats() < @coats()) == is_raining }

  match self {
    :rusty | :mill_scale => self
    :wet_primer(_) if is_raining => :rusty
    :wet_paint(_) if is_raining => :primed(primed_hours)
    :bare(left) => if left > 1 { :bare(left - 1) } else { :rusty }
    :wet_primer(left) => if left > 1 { :wet_primer(left - 1) } else { :primed(primed_hours) }
    :primed(left) => if left > 1 { :primed(left - 1) } else { :rusty }
    :wet_paint(left) => if left > 1 { :wet_paint(left - 1) } else { :painted(paint_life) }
    :painted(life) => if life > spray { :painted(life - spray) } else { :rusty }
  }
}

// How much steel this spray takes from under the surface.
pub fn Surface.loss(self, spray: u16) -> u16 {
  claim if @has_paint() { result == 0 }

  match self {
    :rusty => spray
    :mill_scale | :bare(_) => spray / 2
    :wet_primer(_) | :primed(_) => spray / 4
    :wet_paint(_) | :painted(_) => 0
  }
}
