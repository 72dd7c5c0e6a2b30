import test_tabs { css, open_tab }
import ./playing { give_order, open_bridge, open_saved, play_until, read_text }

with test_tabs

test "a reload finds the game where it was, with the clock stopped" {
  tab = open_bridge()
  give_order(tab, "Deck 2", "Whole job")
  give_order(tab, "Post 1", "Whole job")
  tab.click("Recall Morag's painters")
  play_until(tab, "09:00")
  tab.reload()
  give_order(tab, "Post 5", "Replace")
  before = read_text(tab, ".masthead, .roster, .departures")
  tab.reload()
  expect read_text(tab, ".masthead, .roster, .departures") == before
  expect tab.is_visible("Resume") and tab.count(css(".cradle.aloft")) == 2
}

test "each bridge keeps its own game, and the plain address opens the latest" {
  play_until(open_bridge(seed: 5), "08:00")
  play_until(open_bridge(seed: 6), "09:00")
  expect read_text(open_tab("/"), "#clock") == "09:00"
  expect read_text(open_bridge(seed: 5), "#clock") == "08:00"
}

test "a save that makes no sense gives a fresh game, which is then saved" {
  impossible = `[{"seed":1892,"hour":5,"entries":[{"hour":0,"at":99,"order":"paint"}]}]`
  tab = open_saved(each("rubbish", impossible))
  expect read_text(tab, "#clock") == "06:00"
  play_until(tab, "08:00")
  tab.reload()
  expect read_text(tab, "#clock") == "08:00"
}
