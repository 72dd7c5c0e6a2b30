// The weather follows from a bridge's number and the hour, so the forecast is never wrong.
import random

// `spray` multiplies the salt that reaches every beam.
pub table Weather | label: Str | spray: u8 {
  fair            | "Fair"     | 1
  shower          | "Shower"   | 2
  gale            | "Gale"     | 3
}

// Time is cut into spells. Each may have a gale in its first half and a shower in its second.
const spell_hours = 16

pub fn at(seed: Int, hour: Int) -> Weather {
  (spell, offset) = (hour / spell_hours, hour % spell_hours)
  var rng = random.new(i128(seed) * 1_000_003 + spell)

  // The first shower holds off long enough for a job that's begun at once to dry.
  shower_start = if spell == 0 { 12 } else { 7 + rng.below(7) }
  shower_hours = 2 + rng.below(2)
  if shower_start <= offset < shower_start + shower_hours { return :shower }

  // Gales get likelier as the days go by.
  has_gale = rng.below(12) < spell
  gale_start = rng.below(3)
  if has_gale and gale_start <= offset < gale_start + 4 { :gale } else { :fair }
}
