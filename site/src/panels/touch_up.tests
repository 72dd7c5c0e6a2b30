// Touching up, as a player sees it. Bridge 1892's first shower takes 18:00 and 19:00.
import test_tabs { BrowserTab, css }
import ../playing {
  add_to_list, give_order, open_bridge, open_neglected, painters, pick, play_until, read_text, rows,
}

with test_tabs

// The button that's Touch up or Whole job, and the line under it.
fn offer(tab: BrowserTab) -> Text { read_text(tab, "#fresh-paint > *") }

fn has_paint_left(tab: BrowserTab, percent: Int) -> Bool {
  read_text(tab, "#condition") == "Losing no steel. {percent}% of its paint is left."
}

fn morag(tab: BrowserTab) -> Text { read_text(tab, ".crew-morag small") }

test "a touch-up gives a beam all of its paint in three hours, with or without reloads" {
  set_time_limit(120s)
  reloads = each(false, true)
  tab = open_bridge()
  pick(tab, "Deck 4")
  expect offer(tab) == "Touch up | Touched up by 09:00" and not tab.is_visible("Whole job")
  expect has_paint_left(tab, 15) and tab.count(css("#fresh-paint .success")) == 1
  tab.click("Touch up")
  working = "Touching up Deck 4 · free at 09:00"
  expect morag(tab) == working

  for (time, percent, crew) in [
    ("07:00", 14, working),
    ("08:00", 13, working),
    ("09:00", 100, "Ready for orders"),
    ("10:00", 99, "Ready for orders"),
  ] {
    play_until(tab, time)
    if reloads {
      tab.reload()
      pick(tab, "Deck 4")
    }

    expect has_paint_left(tab, percent) and morag(tab) == crew
  }
}

test "a shower stops a touch-up, and the picture shows when its crew is at work" {
  set_time_limit(120s)
  tab = open_neglected(10)
  pick(tab, "Deck 6")
  expect has_paint_left(tab, 79) and offer(tab) == "Touch up | Touched up by 21:00"
  tab.click("Touch up")
  for (time, activity, at_work) in [
    ("17:00", "Touching up", 1),
    ("18:00", "Rain stops work on", 0),
    ("19:00", "Rain stops work on", 0),
    ("20:00", "Touching up", 1),
  ] {
    play_until(tab, time)
    expect morag(tab) == "{activity} Deck 6 · free at 21:00"
    tab.click("Resume")
    expect tab.count(css(".cradle.aloft")) == 1 and tab.count(css(".cradle.working")) == at_work
    tab.click("Pause")
  }

  expect has_paint_left(tab, 73)
  play_until(tab, "21:00")
  expect has_paint_left(tab, 100) and tab.count(css(".toast")) == 0
}

test "a recall loses the hours of a touch-up, and T orders it again" {
  tab = open_bridge()
  give_order(tab, "Deck 1", "Touch up")
  expect has_paint_left(tab, 71)
  play_until(tab, "08:00")
  tab.click("Recall Morag's painters")
  expect has_paint_left(tab, 69) and offer(tab) == "Touch up | Touched up by 11:00"
  tab.press("t")
  play_until(tab, "10:00")
  expect has_paint_left(tab, 67)
  play_until(tab, "11:00")
  expect has_paint_left(tab, 100)
}

test "a touch-up takes the crew that's lower on the list, and the rows follow" {
  tab = open_bridge()
  add_to_list(tab, ["Top 8", "Brace 4b", "Deck 3"])
  play_until(tab, "07:00")
  give_order(tab, "Top 1", "Touch up")
  expect painters(tab) == "Scraping Top 8 · free at 08:00 | Touching up Top 1 · free at 10:00"
  expect rows(tab) == [
    "Top 8: Dry by day 1, 15:00",
    "Brace 4b: Dry by day 1, 18:00",
    "Deck 3: Dry by day 1, 23:00",
  ]
  play_until(tab, "10:00")
  expect read_text(tab, ".crew-tam small") == "Scraping Deck 3 · free at 12:00"
}

test "a listed beam is touched up only by order, and stays listed" {
  tab = open_bridge()
  add_to_list(tab, ["Brace 8a"])
  expect painters(tab) == "Ready for orders | Ready for orders"
  expect rows(tab) == ["Brace 8a: Dry by day 2, 03:00"]
  tab.click("Touch up")
  expect rows(tab) == ["Brace 8a: Not before the bridge closes"]
  play_until(tab, "09:00")
  expect has_paint_left(tab, 100) and rows(tab) == ["Brace 8a: Not before the bridge closes"]
}

test "only dry paint has Touch up, and it needs a crew" {
  set_time_limit(120s)
  tab = open_bridge()
  pick(tab, "Top 8")
  tab.press("t")
  expect offer(tab) == "Whole job | Dry by 15:00" and morag(tab) == "Ready for orders"
  pick(tab, "Top 1")
  tab.press("w")
  expect morag(tab) == "Ready for orders"

  give_order(tab, "Top 8", "Whole job")
  give_order(tab, "Deck 2", "Whole job")
  pick(tab, "Top 1")
  expect offer(tab) == "Touch up | Both painting crews are busy" and tab.is_disabled("Touch up")

  pick(tab, "Top 8")
  for time in ["13:00", "14:00"] {
    play_until(tab, time)
    tab.press("t")
    expect offer(tab) == "Whole job | It's already painted" and morag(tab) == "Ready for orders"
  }

  play_until(tab, "15:00")
  expect offer(tab) == "Touch up | Touched up by 18:00"
}

// Hour 92 is day 5, 02:00.
test "Touch up warns if the bridge will close first" {
  tab = open_neglected(92)
  pick(tab, "Top 9")
  expect offer(tab) == "Touch up | The bridge would still close at 04:00"
  expect tab.count(css("#fresh-paint .warning")) == 1
}

test "Touch up warns if the paint will wear through first, and then it does" {
  (hour, beam, time, reason) = each(
    (8, "Brace 8a", "16:00", "before the work is done"),
    (10, "Deck 4", "19:00", "while rain stops work"),
  )
  tab = open_neglected(hour)
  pick(tab, beam)
  expect read_text(tab, "#fresh-paint .warning") == "It will rust over at {time}, {reason}"
  tab.click("Touch up")
  expect morag(tab) == "Touching up {beam} · free at {time}"
  play_until(tab, time)
  expect morag(tab) == "Ready for orders" and offer(tab).starts_with("Whole job")
  expect tab.count(css(".toast")) == 1
  expect tab.is_visible("{beam} rusted over before it was touched up.")
}

test "How to play teaches touching up, with its key" {
  tab = open_bridge()
  tab.click("How to play")
  expect tab.has_text(css(".handbook"), "Touch up, or T, brings it back to 100% in 3 hours")
  expect tab.has_text(css(".handbook .keys"), "Touch up")
}
