// One bridge that's open in two tabs.
import json
import random
import test_tabs { BrowserTab, css, wait }
import ./playing {
  give_order, open_bridge, open_neglected, pick, play_until, play_until_stopped, read_text, rows,
  saved_game, skip_to,
}
import ./rules/journal { Journal }
import ./words

with test_tabs

test "of two tabs that play one bridge at once, one stops and follows the other" {
  (ahead, behind) = (open_bridge(), open_bridge())
  behind.click("Start")
  give_order(ahead, "Post 1", "Whole job")
  play_until(ahead, "10:00")
  expect behind.is_visible("Resume")
  give_order(behind, "Deck 2", "Scrape")
  ahead.reload()
  expect read_text(ahead, "#clock, .roster small button") == "10:00 | Post 1 | Deck 2"
}

test "a tab that was left open doesn't undo what was played in another" {
  (forgotten, playing) = (open_bridge(), open_bridge())
  give_order(playing, "Post 1", "Whole job")
  play_until(playing, "10:00")
  playing.close()
  give_order(forgotten, "Deck 2", "Scrape")
  forgotten.reload()
  expect read_text(forgotten, "#clock, .roster small button") == "10:00 | Post 1 | Deck 2"
}

test "whatever two tabs do on one bridge, its saved game only grows, and both show it" {
  set_time_limit(120s)
  tabs = [open_bridge(), open_bridge()]
  var rng = random.new(each(0..4)), before = saved_game(tabs[0])
  for _ in 0..16 {
    tab = tabs[rng.below(2)]
    for key in ["f", ["p", "p", "1", "w", "r"][rng.below(5)]] { tab.press(key) }
    wait(500ms * rng.below(7))

    after = saved_game(tab)
    expect after.hour >= before.hour and after.entries.starts_with(before.entries)
    before = after
  }

  expect before.hour > 0 and before.entries.size > 0
  shown = read_text(open_bridge(), "#clock, .roster small")
  for tab in tabs { expect read_text(tab, "#clock, .roster small") == shown }
}

const past_closing = 999

fn list_two_beams(tab: BrowserTab) {
  for key in ["f", "l", "f", "l"] { tab.press(key) }
}

test "a second tab follows a restart, though the new game opens as the old one did" {
  set_time_limit(300s)
  first = open_bridge()
  list_two_beams(first)
  while not first.is_visible("Bridge closed") { play_until_stopped(first) }
  second = open_bridge()
  expect second.is_visible("Bridge closed")

  first.click("Try it again")
  expect read_text(second, "#day, .masthead dd") == "0 | 27 | Day 1 | 06:00"
  expect not second.is_visible("Bridge closed")

  list_two_beams(first)
  play_until(first, "10:00")
  first.close()
  for _ in 0..2 {
    expect read_text(second, "#day, .masthead dd") == "1 | 27 | Day 1 | 10:00"
    expect rows(second) == ["Top 8: Dry by day 1, 15:00", "Brace 4b: Dry by day 1, 15:00"]
    second.reload()
  }
}

test "a second tab follows one restart after another, with no orders in any game" {
  set_time_limit(120s)
  (first, second) = (open_bridge(), open_bridge())
  for _ in 0..2 {
    skip_to(first, past_closing)
    expect second.is_visible("Bridge closed")
    first.click("Try it again")
    expect read_text(second, "#day, .masthead dd") == "0 | 27 | Day 1 | 06:00"
    play_until(first, "10:00")
    expect read_text(second, "#day, .masthead dd") == "1 | 27 | Day 1 | 10:00"
  }
}

// A tab that's frozen, or kept for the Back button, isn't told of other tabs' saves.
test "a tab that slept through a restart can't erase the new game by trying again" {
  tab = open_neglected(94)
  new_game = `[{"seed":1892,"hour":4,"entries":[{"hour":0,"at":2,"list":"add"}]}]`
  tab.store(:local, "games", new_game, is_heard: false)
  tab.click("Try it again")
  expect read_text(tab, "#clock") == "10:00"
  tab.reload()
  expect read_text(tab, "#clock") == "10:00"
}

// There are few moves, so that one game often opens as the last one did.
fn make_random_move(tab: BrowserTab, edit rng: random.Rng) {
  if tab.is_visible("Bridge closed") {
    tab.click("Try it again")
    return
  }

  match rng.below(3) {
    0 => list_two_beams(tab)
    1 => {
      tab.click(css(".play"))
      wait(3s)
      if read_text(tab, ".play") == "Pause" { tab.click("Pause") }
    }
    else => skip_to(tab, past_closing)
  }
}

// Each tab has its own browser, so that the test can choose which saves the other one hears of.
test "through any restarts, a tab shows each save that it hears of, and undoes none" {
  set_time_limit(300s)
  tabs = [open_bridge(browser: "one"), open_bridge(browser: "two")]
  var rng = random.new(each(0..4)), restarts = 0
  for _ in 0..20 {
    turn = rng.below(2)
    (tab, other) = (tabs[turn], tabs[1 - turn])
    before = saved_game(tab)
    make_random_move(tab, edit rng)
    after = saved_game(tab)
    if after == before { continue }

    if after.is_blank() and before.replay()?.line == :closed {
      restarts += 1
    } else {
      expect after.hour >= before.hour and after.entries.starts_with(before.entries)
    }

    is_heard = rng.below(2) == 0
    other.store(:local, "games", tab.stored(:local, "games"), is_heard: is_heard)
    game = after.replay() else panic("a page saved it")
    for awake in if is_heard { tabs[..] } else { tabs[turn..turn + 1] } {
      expect read_text(awake, "#day, #clock")
        == "Day {words.day(game.hour)} | {words.clock(game.hour)}"
      expect game.line == :closed or rows(awake).size == game.list.size
    }
  }

  expect restarts > 0
}

// A browser has no lock on its storage, so a tab that saves at the same moment can put back an
// earlier state of this one's game.
test "a save that's overwritten doesn't turn the clock back" {
  tab = open_bridge()
  play_until(tab, "08:00")
  tab.store(:local, "games", json.encode([Journal { seed: 1892, hour: 1 }]))
  expect read_text(tab, "#clock") == "08:00"
}

// Hour 93 is day 5, 03:00.
test "a restart keeps the settings, and drops the picked beam only in its own tab" {
  (first, second) = (open_neglected(93), open_bridge())
  pick(second, "Deck 3")
  first.click("Peak load")
  first.click("Pause when a crew finishes")
  pick(first, "Top 8")
  play_until_stopped(first)
  expect read_text(first, ".verdict").lower_ascii() == "canceled | canceled | canceled | canceled"

  first.click("Try it again")
  wait(10s)
  for tab in [first, second] {
    expect read_text(tab, ".play, #day, #clock") == "Day 1 | 06:00 | Start"
  }

  expect read_text(first, ".inspector h2") == "Keep the trains running"
  expect read_text(first, ".segmented [aria-pressed=true]") == "3×"
  expect read_text(first, "[role=tab][aria-selected=true]") == "Peak load"
  expect first.is_checked("Pause when a crew finishes")
  expect read_text(second, ".inspector h2") == "Deck 3"
}

test "Next bridge asks nothing, and leaves the closed game in other tabs and in storage" {
  (first, second) = (open_neglected(93), open_bridge())
  play_until_stopped(first)
  first.click("Next bridge")
  expect not read_text(first, "#bridge-name").ends_with("No. 1892")
  expect read_text(first, "#day, .masthead dd") == "0 | 27 | Day 1 | 06:00"
  for tab in [second, open_bridge()] {
    expect tab.is_visible("Bridge closed") and read_text(tab, "#carried") == "27"
  }
}
