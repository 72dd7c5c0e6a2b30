import test_tabs { css }
import ../playing {
  add_to_list, give_order, open_bridge, painters, play_until, play_until_stopped, read_text,
}

with test_tabs

test "a third painting job has to wait until a crew is recalled" {
  tab = open_bridge()
  give_order(tab, "Post 1", "Whole job")
  give_order(tab, "Deck 2", "Scrape")
  expect tab.texts(css(".roster small"))
    == ["Scraping Post 1 · free at 13:00", "Scraping Deck 2 · free at 08:00", "Ready for orders"]
  expect tab.count(css(".cradle.aloft")) == 2

  tab.click("Deck 3")
  expect tab.is_disabled("Scrape")
  expect read_text(tab, "#fresh-paint p") == "Both painting crews are busy"
  tab.click("Recall Morag's painters")
  expect not tab.is_disabled("Scrape") and tab.count(css(".cradle.aloft")) == 1
}

test "a double click sends one crew" {
  tab = open_bridge()
  tab.click("Post 1")
  tab.double_click("Whole job")
  expect tab.count(css(".cradle.aloft")) == 1
}

test "a cradle hangs under the middle of its beam" {
  tab = open_bridge()
  give_order(tab, "Deck 2", "Scrape")
  expect (tab.attribute(css(".cradle.aloft"), "style") else "").contains("370px 374px")
}

test "a crew says when it's waiting for the weather or the primer" {
  set_time_limit(120s)
  tab = open_bridge()
  play_until(tab, "16:00")
  give_order(tab, "Post 1", "Whole job")
  play_until(tab, "18:00")
  expect read_text(tab, "li.crew-morag small").starts_with("Rain stops work on Post 1")
  play_until(tab, "23:00")
  expect read_text(tab, "li.crew-morag small").starts_with("Primer drying on Post 1")
}

test "riveters bring their spare back if they're recalled in time" {
  tab = open_bridge()
  give_order(tab, "Post 1", "Replace")
  expect read_text(tab, "#spares") == "1 spare beam, and one more after 8 trains"
  tab.click("Recall Ishbel's riveters")
  expect read_text(tab, "#spares strong") == "2 spare beams"

  tab.click("Replace")
  play_until(tab, "08:00")
  expect not tab.is_visible("Recall Ishbel's riveters")
  expect read_text(tab, "#spares") == "1 spare beam, and one more after 7 trains"
}

test "the clock can stop by itself when a crew finishes" {
  tab = open_bridge()
  tab.click("Pause when a crew finishes")
  give_order(tab, "Post 1", "Scrape")
  play_until_stopped(tab)
  expect read_text(tab, "#clock") == "08:00"
}

test "a beam that's scraped and then forgotten rusts over, and the player is told" {
  tab = open_bridge()
  give_order(tab, "Post 1", "Scrape")
  play_until(tab, "15:00")
  expect tab.count(css(".toast")) == 0
  play_until(tab, "16:00")
  expect tab.is_visible("Post 1 rusted over before it was primed.")
}

// Jobs end in every hour from 08:00, but until 13:00 there's always another coat to take.
test "the clock doesn't stop for a crew that goes straight on to list work" {
  tab = open_bridge()
  tab.click("Pause when a crew finishes")
  give_order(tab, "Post 1", "Scrape")
  add_to_list(tab, ["Top 8", "Brace 4b", "Deck 3", "Deck 2"])
  play_until_stopped(tab)
  expect read_text(tab, "#clock") == "13:00"
}

test "the clock stops for riveters, though painters take over their beam" {
  tab = open_bridge()
  tab.click("Pause when a crew finishes")
  give_order(tab, "Post 1", "Replace")
  add_to_list(tab, ["Post 1"])
  play_until_stopped(tab)
  expect read_text(tab, "#clock") == "11:00"
  expect painters(tab) == "Scraping Post 1 · free at 13:00 | Ready for orders"
}
