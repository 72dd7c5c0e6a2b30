import test_tabs { css }
import ../playing {
  add_to_list, give_order, open_bridge, open_neglected, play_until, play_until_stopped, read_text,
}

with test_tabs

test "each coming train has its time, its weight and the beam that it works hardest" {
  tab = open_bridge()
  expect read_text(tab, ".departures .caption :first-child") == "07:00 | 10:00 | 13:00 | 16:00"
  expect read_text(tab, ".departures strong") == "Local | Goods | Express | Coal train"
  expect read_text(tab, ".tonnes") == "138 t | 282 t | 233 t | 472 t"
  expect tab.texts(css(".departures small")) == [
    "Loads Post 4 to 42%",
    "Loads Brace 4b to 48%",
    "Loads Brace 4b to 46%",
    "Loads Top 8 to 67%",
  ]
}

test "a held train stops the clock, and crosses once its beam is replaced" {
  tab = open_neglected(80)
  expect read_text(tab, ".held .verdict").lower_ascii() == "will be held"
  play_until_stopped(tab)
  expect read_text(tab, ".hold-notice")
    == "Coal train held. It would overload Brace 6a. The bridge closes in 12 hours, and a replacement takes 5."
  expect read_text(tab, ".verdict").lower_ascii() == "held | delayed | delayed | delayed"
  expect read_text(tab, ".held:first-child small") == "Loads Brace 6a to 106%"
  expect tab.count(css(".signal.clear")) == 0 and read_text(tab, "#carried") == "27"

  tab.click(css(".hold-notice button"))
  tab.click("Replace")
  expect read_text(tab, ".hold-notice").ends_with("It will be able to cross at 21:00.")
  play_until(tab, "21:00")
  expect tab.count(css(".signal.clear")) == 1 and tab.count(css(".hold-notice")) == 0
}

test "cutting out a beam that's needed holds a train, as the button warned" {
  tab = open_bridge(seed: 1)
  tab.click("Top 1")
  expect read_text(tab, "#replacement p") == "In by 11:00. A train will have to wait"
  give_order(tab, "Top 1", "Replace")
  expect read_text(tab, ".departures .held strong") == "Local"
  play_until(tab, "10:00")
  expect read_text(tab, "#carried") == "0" and read_text(tab, ".hold-notice button") == "Top 1"
  play_until(tab, "12:00")
  expect read_text(tab, "#carried") == "1"
}

test "a replacement that can't be finished in time says so" {
  tab = open_neglected(90)
  tab.press("f")
  expect read_text(tab, "#replacement p") == "The bridge would still close at 04:00"
  expect read_text(tab, ".hold-notice button") == "Brace 6a | Brace 6b"
  expect read_text(tab, ".hold-notice").contains("closes in 4 hours")
  expect read_text(tab, ".load-tag.band-over") == "117% | 105%"
}

test "painters promise nothing for after the bridge has closed" {
  tab = open_neglected(90)
  tab.press("f")
  expect read_text(tab, "#one-coat p") == "Scraped by 02:00"
  expect read_text(tab, "#fresh-paint p") == "The bridge would still close at 04:00"
  tab.press("w")
  expect read_text(tab, "li.crew-morag small") == "Scraping Brace 6a"
}

test "the trains behind a hold are timed and weighed from when it ends" {
  tab = open_bridge(seed: 1)
  give_order(tab, "Top 1", "Replace")
  expect read_text(tab, ".departures .caption :first-child") == "07:00 | 14:00 | 17:00 | 20:00"
  promised = tab.texts(css(".departures small"))[1]
  play_until(tab, "14:00")
  expect tab.count(css(".signal.clear")) == 1 and tab.texts(css(".departures small"))[0] == promised
}

// Hour 35 is day 2, 17:00.
test "a train's card counts what the work list will do" {
  set_time_limit(120s)
  tab = open_neglected(35, seed: 13)
  card = ".departures li:last-child :is(.caption span, strong, small)"
  expect read_text(tab, card) == "04:00 | Will be held | Coal train | Loads Deck 8 to 106%"
  add_to_list(tab, ["Deck 8"])
  expect read_text(tab, card) == "04:00 | Can cross | Coal train | Loads Deck 8 to 98%"
  play_until(tab, "04:00")
  expect tab.count(css(".signal.clear")) == 1 and tab.count(css(".train.coal")) == 1
}

// Hour 82 is day 4, 16:00.
test "the hold notice names three overloaded beams, and counts the rest" {
  tab = open_neglected(82)
  give_order(tab, "Deck 1", "Replace")
  play_until(tab, "17:00")
  expect read_text(tab, ".hold-notice")
    == "Coal train held. It would overload Deck 3, Brace 3b, Deck 4 and 5 more. "
      + "The bridge closes in 11 hours, and a replacement takes 5."
}
