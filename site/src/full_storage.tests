// A browser that has no room for a save.
import test_tabs
import ./playing {
  give_order, open_bridge, open_neglected, play_until, play_until_stopped, read_text,
}

with test_tabs

test "the game goes on when nothing can be saved, and is saved whole once there's room" {
  tab = open_bridge()
  tab.set_storage_full(true)
  give_order(tab, "Post 1", "Whole job")
  play_until(tab, "08:00")
  tab.set_storage_full(false)
  play_until(tab, "09:00")
  tab.reload()
  expect read_text(tab, ".masthead dd, .roster small button") == "1 | 1 | 09:00 | Post 1"
}

test "a restart that couldn't be saved is saved once there's room" {
  tab = open_neglected(93)
  is_closing_saved = each(true, false)
  tab.set_storage_full(not is_closing_saved)
  play_until_stopped(tab)
  tab.set_storage_full(true)
  tab.click("Try it again")
  play_until(tab, "07:00")
  tab.set_storage_full(false)
  play_until(tab, "08:00")
  tab.reload()
  expect read_text(tab, "#day, #clock") == "Day 1 | 08:00"
}

test "play that couldn't be saved isn't undone when another tab saves another bridge" {
  tab = open_bridge()
  give_order(tab, "Post 1", "Whole job")
  tab.set_storage_full(true)
  play_until(tab, "08:00")
  tab.set_storage_full(false)
  play_until(open_bridge(seed: 5), "07:00")
  expect read_text(tab, "#clock") == "08:00"
}
