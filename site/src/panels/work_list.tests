import json
import test_tabs { BrowserTab, css }
import ../playing {
  add_to_list, give_order, open_bridge, open_neglected, open_saved, painters, pick, play_until,
  play_until_stopped, read_text, rows, skip_to,
}
import ../rules/helpers { dozen }
import ../rules/journal { Journal }
import ../rules/playthrough { Playthrough }
import ../rules/survey

with test_tabs

fn names(tab: BrowserTab) -> Text { read_text(tab, ".work-list .name") }

fn open_listed(beams: [Str]) -> BrowserTab {
  tab = open_bridge()
  add_to_list(tab, beams)
  tab
}

test "four listed beams get their coats in turn, and leave as they dry" {
  set_time_limit(120s)
  tab = open_bridge()
  expect read_text(tab, ".work-list p").starts_with("Pick a beam and press Add to list")
  add_to_list(tab, dozen[..4])
  expect painters(tab) == "Scraping Top 8 · free at 08:00 | Scraping Brace 4b · free at 08:00"
  expect rows(tab) == [
    "Top 8: Dry by day 1, 15:00",
    "Brace 4b: Dry by day 1, 15:00",
    "Deck 3: Dry by day 1, 18:00",
    "Deck 2: Dry by day 1, 18:00",
  ]
  expect read_text(tab, ".work-list .load strong") == "66% | 65% | 61% | 58%"

  play_until(tab, "11:00")
  expect painters(tab) == "Priming Deck 3 · free at 12:00 | Priming Deck 2 · free at 12:00"
  expect read_text(tab, ".work-list .swatch") == "Primer | Primer | Scraped | Scraped"
  play_until(tab, "14:00")
  expect painters(tab) == "Ready for orders | Ready for orders"
  play_until(tab, "15:00")
  expect painters(tab) == "Painting Deck 3 · free at 16:00 | Painting Deck 2 · free at 16:00"
  expect rows(tab) == ["Deck 3: Dry by day 1, 18:00", "Deck 2: Dry by day 1, 18:00"]
  play_until(tab, "18:00")
  expect rows(tab).is_empty() and tab.count(css(".work-list p.muted")) == 1
  for beam in dozen[..4] {
    expect tab.count(css("[aria-label='{beam}'] .look-paint")) == 1
  }
}

test "a row allows for the showers" {
  (hour, dry) = each((7, "day 2, 03:00"), (4, "day 1, 23:00"), (3, "day 1, 18:00"))
  tab = open_neglected(hour)
  add_to_list(tab, ["Top 8"])
  expect rows(tab) == ["Top 8: Dry by {dry}"]
}

test "an order by hand takes the crew that's lower on the list, and the rows follow" {
  set_time_limit(120s)
  tab = open_listed(dozen[..3])
  play_until(tab, "07:00")
  tab.click("Move Brace 4b up")
  give_order(tab, "Deck 2", "Whole job")
  expect painters(tab) == "Scraping Deck 2 · free at 14:00 | Scraping Brace 4b · free at 08:00"
  expect rows(tab) == [
    "Brace 4b: Dry by day 1, 15:00",
    "Top 8: Dry by day 1, 18:00",
    "Deck 3: Dry by day 2, 03:00",
  ]
  play_until(tab, "09:00")
  expect painters(tab).ends_with("| Scraping Top 8 · free at 11:00")
}

test "a listed beam that's replaced waits, and then gets its coats" {
  set_time_limit(120s)
  tab = open_listed(dozen[..3])
  play_until(tab, "07:00")
  give_order(tab, "Top 8", "Replace")
  expect painters(tab).starts_with("Scraping Deck 3 ")
  foretold = rows(tab)
  expect foretold == [
    "Top 8: Dry by day 1, 23:00",
    "Brace 4b: Dry by day 1, 15:00",
    "Deck 3: Dry by day 1, 16:00",
  ]
  play_until(tab, "09:00")
  expect rows(tab) == foretold and read_text(tab, ".work-list .swatch").starts_with("Missing")
  play_until(tab, "12:00")
  expect painters(tab) == "Painting Brace 4b · free at 13:00 | Scraping Top 8 · free at 14:00"
}

test "removing a row sends its crew on to the next" {
  tab = open_listed(dozen[..3])
  play_until(tab, "07:00")
  tab.click("Remove Top 8")
  expect painters(tab).starts_with("Scraping Deck 3 ")
  expect rows(tab) == ["Brace 4b: Dry by day 1, 15:00", "Deck 3: Dry by day 1, 16:00"]
}

test "beams with dry paint wait for it to wear through" {
  set_time_limit(120s)
  tab = open_listed(["Brace 8a", "Top 5"])
  expect painters(tab) == "Ready for orders | Ready for orders"
  expect rows(tab) == ["Brace 8a: Dry by day 2, 03:00", "Top 5: Not before the bridge closes"]
  play_until(tab, "16:00")
  expect painters(tab) == "Scraping Brace 8a · free at 18:00 | Ready for orders"
}

test "a full list refuses a beam, survives reloading, and goes when the bridge closes" {
  set_time_limit(120s)
  tab = open_listed(dozen)
  expect read_text(tab, "#listing :is(button:not([disabled]), p)") == "Remove from list"
  pick(tab, "Deck 9")
  tab.press("l")
  expect tab.is_disabled("Add to list") and read_text(tab, "#listing p") == "The list is full"
  foretold = rows(tab)
  expect foretold.size == 12 and foretold[4] == "Brace 6b: Dry by day 2, 05:00"
  expect foretold[11] == "Brace 7a: Dry by day 2, 08:00"

  for (hour, done) in [(0, 0), (9, 2), (22, 4), (25, 10), (26, 12)] {
    skip_to(tab, hour)
    tab.reload()
    expect rows(tab) == foretold[done..]
  }

  skip_to(tab, 141)
  tab.reload()
  play_until_stopped(tab)
  expect read_text(tab, "#carried, #day, #clock").lower_ascii() == "43 | day 7 | 04:00"
  expect tab.count(css(".work-list")) == 0
}

// Lists the hardest-worked rust every hour, until a beam that was never picked has rusted through.
fn played_until_gap() -> (Journal, Text) {
  var play = Playthrough(6)
  loop {
    game = play.game
    if game.beams.find_where(beam => beam.steel == 0) is some(at) {
      return (play.journal, game.name_of(at))
    }

    if game.line == :closed { panic("the bridge closed first") }
    if game.list.size < 3 and survey.most_urgent(game) is some(at) {
      play.make_move(at, :add_to_list)
    }

    play.advance()
  }
}

test "a row with no steel says so, until riveters are sent" {
  set_time_limit(120s)
  (journal, beam) = played_until_gap()
  tab = open_saved(json.encode([journal]), seed: 6)
  add_to_list(tab, [beam])
  expect rows(tab).last() == "{beam}: Rusted through"
  tab.click("Replace")
  expect rows(tab).last()?.starts_with("{beam}: Dry by day ") == true
}

test "only a crew with an order has a Recall, and it then takes list work" {
  tab = open_bridge()
  give_order(tab, "Deck 2", "Whole job")
  add_to_list(tab, dozen[..2])
  expect read_text(tab, ".roster :is(small button, .recall, .list-work)")
    == "Deck 2 | Recall | Top 8 | List work"
  play_until(tab, "07:00")
  tab.click("Recall Morag's painters")
  expect read_text(tab, ".roster :is(small button, .recall, .list-work)")
    == "Brace 4b | List work | Top 8 | List work"
  expect rows(tab)[1] == "Brace 4b: Dry by day 1, 16:00"
}

test "the keyboard picks, moves and removes a row, and keeps its place" {
  tab = open_listed(dozen[..3])
  tab.press_in(css(".work-list .name button", text: "Top 8"), "enter")
  expect read_text(tab, ".inspector h2, .picked .name") == "Top 8 | Top 8"

  tab.focus("Move Top 8 down")
  for _ in 0..3 { tab.press("enter") }
  expect names(tab) == "Brace 4b | Deck 3 | Top 8" and tab.is_focused("Move Top 8 down")
  tab.focus("Move Top 8 up")
  for _ in 0..3 { tab.press("space") }
  expect names(tab) == "Top 8 | Brace 4b | Deck 3" and tab.is_focused("Move Top 8 up")
  tab.press_in("Remove Brace 4b", "enter")
  expect names(tab) == "Top 8 | Deck 3"
}

test "a row can be dragged to another place" {
  tab = open_listed(dozen[..3])
  tab.resize(1400, 1000)
  tab.drag(css(".work-list li:first-child .swatch"), css(".work-list li:last-child .swatch"))
  expect names(tab) == "Brace 4b | Deck 3 | Top 8"
}

test "a second tab keeps up with the list, and can change it" {
  (first, second) = (open_bridge(), open_bridge())
  add_to_list(first, dozen[..3])
  expect rows(second) == rows(first) and rows(second).size == 3
  second.click("Remove Top 8")
  expect rows(first) == ["Brace 4b: Dry by day 1, 15:00", "Deck 3: Dry by day 1, 15:00"]
}

test "a closed bridge's list can't be changed, and the next game's is empty" {
  tab = open_neglected(93)
  add_to_list(tab, ["Top 8"])
  play_until_stopped(tab)
  saved = tab.stored(:local, "games")
  tab.press("l")
  expect tab.is_disabled("Add to list") and tab.stored(:local, "games") == saved

  tab.click("Try it again")
  expect rows(tab).is_empty() and tab.count(css(".work-list")) == 1
}

test "the opening panel and How to play teach the list" {
  tab = open_bridge()
  expect tab.has_text(css(".inspector"), "Add it to the work list")
  tab.click("How to play")
  expect tab.has_text(css(".handbook"), "Add up to 12 beams")
  expect tab.has_text(css(".handbook .keys"), "Add to list")
}
