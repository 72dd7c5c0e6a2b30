import test_tabs { BrowserTab, css, wait }
import ./playing { open_bridge, open_saved, pick, read_text }

with test_tabs

test "the game can be played by its keys" {
  tab = open_bridge()
  for key in ["f", "w", "f", "1", "v", "p"] { tab.press(key) }
  expect read_text(tab, ".roster small button") == "Top 8 | Brace 4b"
  expect tab.count(css(".scene.lens-load")) == 1 and tab.is_visible("Pause")
}

test "a key gives no order that a button wouldn't" {
  tab = open_bridge()
  for key in ["w", "r", "f", "2", "3"] { tab.press(key) }
  expect tab.count(css(".cradle.aloft")) == 0
}

test "the handbook stops the clock, and keys give no orders behind it" {
  tab = open_bridge()
  for key in ["f", "p"] { tab.press(key) }
  tab.click("How to play")
  tab.press("r")
  wait(10s)
  tab.click("Back to the bridge")
  expect read_text(tab, "#clock") == "06:00" and tab.count(css(".cradle.aloft")) == 0
}

test "L lists a beam or removes it, and F skips the beams that are listed" {
  tab = open_bridge()
  for key in ["l", "f", "l", "f", "l", "f", "l", "f"] { tab.press(key) }
  expect read_text(tab, ".inspector h2, .roster small button") == "Deck 2 | Top 8 | Brace 4b"
  pick(tab, "Top 8")
  tab.press("l")
  expect read_text(tab, ".roster small button") == "Deck 3 | Brace 4b"
}

fn hold(tab: BrowserTab, key: Str, repeats: Int) {
  tab.key_down(key)
  for _ in 0..repeats { tab.key_repeat(key) }
  tab.key_up(key)
}

test "holding P starts or pauses the clock once, V goes on by one view, and L lists a beam" {
  (tab, repeats) = (open_bridge(), each(1..=3))
  hold(tab, "p", repeats)
  expect read_text(tab, ".play") == "Pause"
  hold(tab, "p", repeats)
  expect tab.is_visible(css(".paused"))
  hold(tab, "v", repeats)
  expect read_text(tab, "[role=tab][aria-selected=true]") == "Peak load"
  tab.press("f")
  hold(tab, "l", repeats)
  expect read_text(tab, "#listing") == "Remove from list"
}

test "no shortcut acts on a repeat, even where a new press would" {
  // Deck 2 has been scraped, and Deck 3 primed.
  tab = open_saved(
    `[{"seed":1892,"hour":6,"entries":[{"hour":0,"at":8,"order":"scrape"},`
      + `{"hour":2,"at":8,"order":"prime"},{"hour":4,"at":3,"order":"scrape"}]}]`
  )
  command = commands[each(0..commands.size)]
  tab.key_down(command.keys)
  pick(tab, match command.id {
    :send(:prime) => "Deck 2"
    :send(:paint) => "Deck 3"
    :send(:touch_up) => "Top 5"
    else => "Post 1"
  })

  before = tab.screen()
  tab.key_repeat(command.keys)
  expect tab.screen() == before
  tab.key_up(command.keys)
  tab.press(command.keys)
  expect tab.screen() != before
}
