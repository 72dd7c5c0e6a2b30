import test_tabs { BrowserTab, css }
import ../playing { give_order, open_bridge, open_neglected, pick, play_until, read_text, skip_to }

with test_tabs

fn open_orders(tab: BrowserTab) -> Text { read_text(tab, ".orders button:not([disabled])") }

// The forces in the page's tests come from a separate solver, which was written only to check them.
test "a beam with less steel can be further from its limit" {
  tab = open_bridge()
  tab.click("Find the hardest-worked rust")
  expect read_text(tab, ".inspector h2") == "Top 8"
  expect read_text(tab, ".gauges strong") == "66% | 66%"

  tab.click("Post 1")
  expect read_text(tab, ".gauges strong") == "50% | 39%"
  expect read_text(tab, ".gauges small") == "Can bear 2,323 kN | Must bear 899 kN"
  expect read_text(tab, "#condition") == "Rusting by 5.0% a day, and faster in bad weather."
}

test "coats can be ordered only in turn, and paint keeps the steel that's left" {
  set_time_limit(120s)
  tab = open_bridge()
  tab.click("Post 1")
  expect open_orders(tab) == "Add to list | Whole job | Scrape | Replace"
  tab.click("Scrape")
  expect open_orders(tab) == "Add to list"
    and read_text(tab, ".orders p") == "A crew is already here"

  play_until(tab, "08:00")
  expect open_orders(tab) == "Add to list | Whole job | Prime | Replace"
  expect read_text(tab, "#one-coat p") == "Dry by 12:00"
  tab.click("Prime")
  play_until(tab, "11:00")
  expect open_orders(tab) == "Add to list | Whole job | Replace"
  expect read_text(tab, "#one-coat p") == "The primer has to dry first"

  play_until(tab, "12:00")
  tab.click("Paint")
  play_until(tab, "13:00")

  // Of 5,051 parts in 10,000, it lost 2 × 21 while rusty, 10 while bare and 4 × 5 under primer.
  expect read_text(tab, "#steel small") == "Can bear 2,290 kN"
  play_until(tab, "23:00")
  expect read_text(tab, "#steel small") == "Can bear 2,290 kN"

  // Since it dried, six fair hours and two wet ones have worn 10 × 21 from the paint's 3,000.
  expect read_text(tab, "#condition") == "Losing no steel. 93% of its paint is left."
  expect open_orders(tab) == "Add to list | Touch up | Replace"
  expect tab.count(css("[aria-label='Post 1'] .look-paint")) == 1
}

test "rain washes off the paint when the panel said that it would" {
  tab = open_bridge()
  play_until(tab, "10:00")
  tab.click("Post 1")
  expect read_text(tab, "#fresh-paint p") == "Rain at 18:00 will wash off the paint"
  tab.click("Whole job")
  play_until(tab, "19:00")
  expect tab.is_visible("Rain washed the paint off Post 1.")
  expect read_text(tab, "#condition") == "Primed. It rusts over in 24 hours unless it's painted."
}

test "a replacement leaves a gap, and then brings back the beam's full strength" {
  tab = open_bridge()
  steel = css("[aria-label='Post 1'] .steel")
  tab.click("Post 1")
  tab.click("Replace")
  play_until(tab, "07:00")
  expect read_text(tab, "#steel small") == "Can bear 0 kN" and tab.count(steel) == 0
  play_until(tab, "11:00")
  expect read_text(tab, "#steel small") == "Can bear 4,600 kN" and tab.count(steel) == 1
  expect open_orders(tab) == "Add to list | Whole job | Scrape | Replace"
}

fn drawn_width(tab: BrowserTab, part: Str) -> F64 {
  height = tab.attribute(css("[aria-label='Post 1'] .{part}"), "height")
  height?.to_float() else panic("that part isn't drawn")
}

// A fifth of the width is always drawn, so that a thin beam can still be seen.
test "a beam with half its steel is drawn at three fifths of its width" {
  tab = open_bridge()
  expect (drawn_width(tab, "steel") / drawn_width(tab, "outline")).round_to(2) == 0.6
}

test "each gauge is as long as its figure" {
  tab = open_bridge()
  tab.press_in("Brace 4b", "space")
  expect tab.attribute(css("#steel .bar div"), "style")?.contains("width: 81%") == true
  expect tab.attribute(css("#load .bar div"), "style")?.contains("width: 65%") == true
}

const no_handover = "It's handing no load to the beams around it."

test "a needed beam that's cut out must bear the same in every hour, and hands over nothing" {
  (seed, force) = each((1, "3,957"), (6025, "4,148"))
  tab = open_bridge(seed: seed)
  give_order(tab, "Deck 1", "Replace")
  for time in ["07:00", "08:00", "09:00", "10:00"] {
    play_until(tab, time)
    expect read_text(tab, "#load small") == "Must bear {force} kN"
    expect read_text(tab, "#handover") == no_handover
  }
}

test "the beam beside a gap keeps its figures while the train waits" {
  tab = open_bridge(seed: 1)
  pick(tab, "Deck 1")
  expect read_text(tab, "#replacement p") == "In by 11:00. A train will have to wait"
  tab.click("Replace")
  play_until(tab, "07:00")
  expect tab.count(css(".hold-notice")) == 1

  play_until(tab, "09:00")
  pick(tab, "Top 1")
  expect read_text(tab, "#load small") == "Must bear 5,432 kN"
  expect read_text(tab, "#handover") == no_handover

  play_until(tab, "10:00")
  expect tab.count(css(".hold-notice")) == 1
  play_until(tab, "11:00")
  expect tab.count(css(".signal.clear")) == 1
}

test "a beam hands over its load for being thin, and then for being missing" {
  tab = open_bridge()
  pick(tab, "Post 1")
  expect read_text(tab, "#handover p").starts_with("Being thin, it carries ")

  give_order(tab, "Deck 1", "Replace")
  play_until(tab, "07:00")
  expect tab.count(css(".signal.clear")) == 1
  expect read_text(tab, "#handover p")
    == "Being missing, it carries 978 kN less than a new one would. These take up the most:"
  expect read_text(tab, "#handover li") == "Top 4 +1,525 kN | Deck 4 +1,207 kN | Deck 5 +1,136 kN"
  expect read_text(tab, ".orders p") == "A crew is already here"
}

test "the panel counts down each coat, and a notice says when primer has rusted over" {
  set_time_limit(120s)
  tab = open_bridge()
  give_order(tab, "Deck 2", "Scrape")
  play_until(tab, "08:00")
  expect read_text(tab, "#condition") == "Scraped. It rusts over in 8 hours unless it's primed."
  tab.click("Prime")
  play_until(tab, "09:00")
  expect read_text(tab, "#condition") == "The primer is wet for 3 hours more."

  // Hour 29 is day 2, 11:00.
  skip_to(tab, 29)
  expect read_text(tab, "#condition") == "Primed. It rusts over in 1 hour unless it's painted."
  play_until(tab, "12:00")
  expect tab.is_visible("Deck 2 rusted over before it was painted.")
}

// Hour 8 is 14:00.
test "rain washes off the primer when the panel said that it would" {
  tab = open_neglected(8)
  give_order(tab, "Post 1", "Scrape")
  play_until(tab, "16:00")
  expect read_text(tab, "#one-coat p") == "Rain at 18:00 will wash off the primer"
  tab.click("Prime")
  play_until(tab, "19:00")
  expect tab.is_visible("Rain washed the primer off Post 1.")
}

test "a load that's off the scale has a plus sign everywhere but on its tag" {
  tab = open_bridge(seed: 1)
  give_order(tab, "Top 1", "Replace")
  play_until(tab, "07:00")
  expect read_text(tab, "#load strong") == "999%+"
  expect read_text(tab, ".register tbody tr:has([aria-label='Show Top 1']) strong") == "999%+"
  expect read_text(tab, ".departures li:first-child small") == "Loads Top 1 to 999%+"
  expect tab.texts(css(".load-tag")).has("999%") and not read_text(tab, ".load-tag").contains("+")
}
