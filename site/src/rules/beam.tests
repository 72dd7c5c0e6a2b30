fn ordered(surface: Surface, order: Order) -> Beam {
  var beam = Beam(8000, surface)
  beam.assign(:morag, order)
  beam
}

fn after(start: Beam, hours: Int, weather: Weather = :fair) -> Beam {
  var beam = start
  for _ in 0..hours { beam = beam.after_hour(20, weather) }
  beam
}

test "rust takes twice as much in a shower, and three times as much in a gale" {
  steels = Weather.all.map(weather => after(Beam(8000, :rusty), 10, weather: weather).steel)
  expect steels == [7800, 7600, 7400]
}

test "strength is in proportion to steel, and rounds down" {
  expect Beam(7499, :rusty).strength(1000) == 749
  expect after(Beam(30, :rusty), 2).strength(1000) == 0
}

test "a crew leaves once its one coat is on" {
  scraping = ordered(:rusty, :scrape)
  expect after(scraping, 1).surface == :rusty and after(scraping, 1).job is not none
  expect after(scraping, 2) == Beam(7960, :bare(8))
}

test "the whole job keeps a crew for seven hours, and restores no steel" {
  whole_job = ordered(:rusty, :all_coats)
  expect after(whole_job, 6).job is not none

  // It spends two hours rusty, one bare, and four under primer.
  steel = 8000 - 2 * 20 - 10 - 4 * 5
  expect after(whole_job, 7) == Beam(steel, :wet_paint(2))
  expect after(whole_job, 19) == Beam(steel, :painted(2800))
}

test "painters scrape in a shower, but wait to prime" {
  waiting = after(ordered(:rusty, :all_coats), 4, weather: :shower)
  expect waiting.surface == :bare(6)
  expect after(waiting, 1).surface == :wet_primer(3)
}

test "a crew on the whole job starts again if its primer is washed off" {
  washed = after(after(ordered(:rusty, :all_coats), 3), 1, weather: :shower)
  expect washed.surface == :rusty
  expect after(washed, 7).surface == :wet_paint(2)
}

test "primer that's ordered in the last hour counts, unless rain delays it" {
  expect after(ordered(:bare(1), :prime), 1).surface == :wet_primer(3)
  expect after(ordered(:bare(1), :prime), 1, weather: :shower) == Beam(7980, :rusty)
}

test "a crew that's sent to paint rust does nothing" {
  expect after(ordered(:rusty, :paint), 3) == Beam(7940, :rusty)
}

test "a beam is missing while it's replaced, and the new one needs all three coats" {
  replacing = ordered(:painted(100), :replace)
  expect not replacing.is_cut_out() and replacing.steel == 8000
  for hours in 1..5 {
    expect after(replacing, hours).is_cut_out() and after(replacing, hours).steel == 0
  }

  expect after(replacing, 5) == Beam(10_000, :mill_scale)
}

test "a touch-up takes three hours, while the old paint wears, and needs no drying" {
  (weather, wear) = each((Weather.fair, 20), (Weather.gale, 60))
  touching_up = ordered(:painted(1000), :touch_up)
  expect after(touching_up, 2, weather: weather).surface == :painted(1000 - 2 * u16(wear))
  expect after(touching_up, 3, weather: weather) == Beam(8000, :painted(3000))
}

test "a touch-up stops in a shower, and goes on from where it was" {
  sheltering = after(after(ordered(:painted(1000), :touch_up), 2), 3, weather: :shower)
  expect sheltering.surface == :painted(840) and sheltering.activity(:shower) == :sheltering
  expect after(sheltering, 1) == Beam(8000, :painted(3000))
}

test "a touch-up is lost if the paint wears through before its last hour" {
  expect after(ordered(:painted(41), :touch_up), 3) == Beam(8000, :painted(3000))
  expect after(ordered(:painted(40), :touch_up), 2) == Beam(8000, :rusty)
  expect after(ordered(:painted(40), :touch_up), 3) == Beam(7980, :rusty)
}
