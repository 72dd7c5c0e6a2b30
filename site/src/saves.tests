// Reloading, and which games are kept.
import json
import test_tabs { BrowserTab, css }
import ./playing {
  add_to_list, give_order, open_bridge, open_saved, play_until, read_text, rows, saved_game,
  send_riveters,
}
import ./rules/design { Seed }
import ./rules/journal { Journal }

with test_tabs

test "a reload finds the game where it was, with the clock stopped" {
  tab = open_bridge()
  give_order(tab, "Deck 2", "Whole job")
  give_order(tab, "Post 1", "Whole job")
  tab.click("Recall Morag's painters")
  play_until(tab, "09:00")
  tab.reload()
  give_order(tab, "Post 5", "Replace")
  before = read_text(tab, ".masthead, .roster, .departures")
  tab.reload()
  expect read_text(tab, ".masthead, .roster, .departures") == before
  expect tab.is_visible("Resume") and tab.count(css(".cradle.aloft")) == 2
}

fn has_game_on(tab: BrowserTab, seed: Int) -> Bool {
  tab.visit("/?bridge={seed}")
  tab.is_visible("Recall Ishbel's riveters")
}

test "eight games are kept, and a ninth drops the one that was played longest ago" {
  set_time_limit(120s)
  tab = open_bridge()
  for seed in 1..=8 {
    tab.visit("/?bridge={seed}")
    send_riveters(tab)
  }

  expect has_game_on(tab, 1)
  for key in ["f", "w"] { tab.press(key) }

  tab.visit("/?bridge=9")
  send_riveters(tab)
  for seed in 1..=9 { expect has_game_on(tab, seed) == (seed != 2) }
}

// Random numbers are the same on every run, and here they draw bridge 7083.
test "a new bridge is never one whose game is being kept" {
  (kept, opened) = each((5, 7083), (7083, 7084))
  tab = open_saved(json.encode([Journal { seed: Seed(kept), hour: 3 }]))
  tab.click("New bridge")
  expect tab.address() == "/?bridge={opened}"
  tab.visit("/?bridge={kept}")
  expect read_text(tab, "#clock") == "09:00"
}

test "looking through new bridges drops none of eight saved games" {
  set_time_limit(120s)
  tab = open_saved(json.encode(List.filled_by(8, i => Journal { seed: Seed(i + 1), hour: 3 })))
  for _ in 0..9 { tab.click("New bridge") }
  last_seen = read_text(tab, "#bridge-name")
  tab.visit("/")
  expect read_text(tab, "#bridge-name") == last_seen

  for seed in 1..=8 {
    tab.visit("/?bridge={seed}")
    expect read_text(tab, "#clock") == "09:00"
  }
}

test "each kind of move is saved in just these words" {
  tab = open_bridge()
  add_to_list(tab, ["Top 8", "Brace 4b"])
  tab.click("Move Brace 4b up")
  give_order(tab, "Post 1", "Replace")
  tab.click("Recall Ishbel's riveters")
  play_until(tab, "07:00")
  tab.click("Remove Top 8")
  expect rows(tab) == ["Brace 4b: Dry by day 1, 15:00"]
  expect read_text(tab, "#spares strong") == "2 spare beams"

  entries = `[{"hour":0,"at":36,"list":"add"},{"hour":0,"at":15,"list":"add"},`
    + `{"hour":0,"at":15,"list":{"move":0}},{"hour":0,"at":2,"order":"replace"},`
    + `{"hour":0,"at":2},{"hour":1,"at":36,"list":"remove"}]`
  id = saved_game(tab).id else panic("a new game has an id")
  expect tab.stored(:local, "games")
    == `[{"seed":1892,"hour":1,"entries":` + entries + `,"id":"` + id + `"}]`
}

test "an entry with an order and a change to the list plays as the order, and is saved as it was" {
  entries = `"entries":[{"hour":0,"at":36,"order":"scrape","list":"add"}]`
  tab = open_saved(`[{"seed":1892,"hour":0,` + entries + `}]`)
  expect tab.count(css(".toast")) == 0 and rows(tab).is_empty()
  expect read_text(tab, ".crew-morag small") == "Scraping Top 8 · free at 08:00"
  expect tab.is_visible("Recall Morag's painters")

  play_until(tab, "07:00")
  expect tab.stored(:local, "games") == `[{"seed":1892,"hour":1,` + entries + `}]`
}
