import test_tabs { BrowserTab, css }
import ../playing {
  add_to_list, give_order, open_bridge, open_neglected, painters, pick, play_until, read_text,
}

with test_tabs

// The line under a beam's Replace, whether it's a warning, and the highlighted button.
fn advice(tab: BrowserTab, beam: Str) -> (Text, Bool, Text) {
  pick(tab, beam)
  is_warning = tab.count(css("#replacement .warning")) == 1
  (read_text(tab, "#replacement p"), is_warning, read_text(tab, ".orders .primary"))
}

// Hour 82 is day 4, 16:00.
test "Replace says whether it frees a held train, and is highlighted if so" {
  tab = open_neglected(82)
  expect advice(tab, "Brace 6a") == ("In by 21:00. The train can cross at 21:00", false, "Replace")
  expect advice(tab, "Top 4") == ("In by 21:00. The train can cross at 17:00", false, "Replace")
  expect advice(tab, "Top 9")
    == ("In by 21:00, but the train would still overload Brace 6a", true, "Add to list")
}

test "with no train held, Add to list is highlighted" {
  tab = open_bridge()
  expect advice(tab, "Deck 1") == ("In by 11:00. Trains can still cross", false, "Add to list")
}

test "a hold that takes two replacements names the second beam" {
  set_time_limit(120s)
  tab = open_neglected(82, seed: 33)
  expect advice(tab, "Top 6").0 == "In by 21:00, but the train would still overload Deck 8"
  tab.click("Replace")
  expect advice(tab, "Deck 8") == ("The riveters are busy", false, "Add to list")

  play_until(tab, "21:00")
  expect read_text(tab, ".departures li:first-child button") == "Deck 8"
  expect advice(tab, "Deck 8").0 == "In by 02:00. The train can cross at 02:00"
  tab.click("Replace")
  play_until(tab, "01:00")
  expect tab.count(css(".hold-notice")) == 1
  play_until(tab, "02:00")
  expect tab.count(css(".signal.clear")) == 1
}

test "a beam that's in at the closing hour can still free the train" {
  tab = open_neglected(65, seed: 1)
  expect advice(tab, "Deck 7") == ("In by 04:00. The train can cross at 04:00", false, "Replace")
  play_until(tab, "00:00")
  expect advice(tab, "Deck 7") == ("The bridge would still close at 04:00", true, "Add to list")
}

test "a beam that's in at the closing hour is too late if others are overloaded" {
  tab = open_neglected(89)
  expect advice(tab, "Brace 6a") == ("The bridge would still close at 04:00", true, "Add to list")
}

test "Replace says if the gap that frees one train will hold the next" {
  tab = open_neglected(60, seed: 8)
  line = "In by 23:00. The train can cross at 19:00. A later train will have to wait"
  expect advice(tab, "Brace 4a") == (line, false, "Replace")
  tab.click("Replace")
  play_until(tab, "19:00")
  expect tab.count(css(".signal.clear")) == 1
  play_until(tab, "22:00")
  expect tab.count(css(".hold-notice")) == 1
}

test "a beam can be listed whoever is on it, and then the button removes it" {
  tab = open_bridge()
  pick(tab, "Top 8")
  tab.click("Replace")
  tab.click("Add to list")
  expect read_text(tab, "#listing") == "Remove from list"
  tab.click("Remove from list")
  expect read_text(tab, "#listing") == "Add to list"
}

test "crews on list work stop no order, and each line speaks of its one job" {
  tab = open_bridge()
  add_to_list(tab, ["Brace 4b", "Top 8"])
  expect read_text(tab, ".orders p")
    == "Dry by 15:00 | Scraped by 08:00 | In by 11:00. Trains can still cross"
  tab.click("Whole job")
  expect painters(tab) == "Scraping Brace 4b · free at 08:00 | Scraping Top 8 · free at 13:00"
}

test "after two replacements there's no spare, and R changes nothing" {
  set_time_limit(120s)
  tab = open_bridge()
  give_order(tab, "Post 1", "Replace")
  play_until(tab, "07:00")
  expect read_text(tab, "#condition") == "Cut out. It can bear nothing until the new one is in."
  play_until(tab, "11:00")
  expect read_text(tab, "#condition") == "New, but rusting by 2.4% a day. It needs all three coats."
  pick(tab, "Brace 7a")
  tab.click("Replace")
  play_until(tab, "16:00")

  expect advice(tab, "Top 8").0 == "No spare beams. One comes every 8 trains"
  expect tab.is_disabled("Replace")
  before = (tab.screen(), tab.stored(:local, "games"))
  tab.press("r")
  expect (tab.screen(), tab.stored(:local, "games")) == before
}
