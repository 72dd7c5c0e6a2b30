fn after_dry_hours(start: Surface, hours: Int) -> Surface {
  var surface = start
  for _ in 0..hours { surface = surface.weathered(40, false) }
  surface
}

test "scraping, primer and paint count in that order, once each coat has dried" {
  primer = Surface.rusty.coated(:scrape).coated(:prime)
  expect after_dry_hours(primer, 2).coated(:paint) == :wet_primer(1)

  paint = after_dry_hours(primer, 3).coated(:paint)
  expect after_dry_hours(paint, 1) == :wet_paint(1)
  expect after_dry_hours(paint, 2) == :painted(3000)
}

test "a coat that's out of order doesn't count" {
  expect Surface.rusty.coated(:prime) == :rusty
  expect Surface.rusty.coated(:paint) == :rusty
  expect Surface.mill_scale.coated(:prime) == :mill_scale
  expect Surface.bare(3).coated(:paint) == :bare(3)
  expect Surface.painted(9).coated(:paint) == :painted(9)
}

test "a shower spoils only a wet coat" {
  expect Surface.wet_primer(1).weathered(40, true) == :rusty
  expect Surface.wet_paint(1).weathered(40, true) == :primed(24)
  expect Surface.bare(5).weathered(40, true) == :bare(4)
  expect Surface.primed(5).weathered(40, true) == :primed(4)
  expect Surface.painted(100).weathered(40, true) == :painted(60)
}

test "every surface rusts over in the end" {
  for (start, hours) in [
    (Surface.bare(8), 8), (Surface.primed(24), 24), (Surface.painted(3000), 75),
  ] {
    expect after_dry_hours(start, hours - 1).coats() == start.coats()
    expect after_dry_hours(start, hours) == :rusty
  }
}

test "each coat slows the loss, and paint stops it" {
  surfaces: List<Surface> = [:rusty, :bare(1), :primed(1), :wet_paint(1), :painted(1)]
  expect surfaces.map(surface => surface.loss(40)) == [40, 20, 10, 0, 0]
  expect Surface.mill_scale.loss(40) == 20 and Surface.wet_primer(1).loss(40) == 10
}
