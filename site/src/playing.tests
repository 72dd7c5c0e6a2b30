// Helpers for the page's tests.
import json
import test_tabs { BrowserTab, becomes_true, css, open_tab }
import ./rules/design { Seed }
import ./rules/journal { Journal }

pub fn open_bridge(seed: Int = 1892, browser: Str = "tab") -> BrowserTab {
  tab = open_tab("/?bridge={seed}", browser: browser)
  tab.set_frame_rate(4)
  tab
}

pub fn open_saved(games: Str, seed: Int = 1892) -> BrowserTab {
  tab = open_bridge(seed: seed)
  tab.store(:local, "games", games)
  tab.reload()
  tab
}

// A bridge after this many hours with no orders.
pub fn open_neglected(hours: Int, seed: Seed = 1892) -> BrowserTab {
  open_saved(json.encode([Journal { seed, hour: hours }]), seed: seed)
}

// The latest saved game, or a blank one on the first bridge if nothing is saved.
pub fn saved_game(tab: BrowserTab) -> Journal {
  text = tab.stored(:local, "games") else return Journal { seed: 1892 }
  json.decode<List<Journal>>(text)[0]
}

// Saves the latest game at another hour, as if another tab had played on with no more moves.
pub fn skip_to(tab: BrowserTab, hour: Int) {
  tab.store(:local, "games", json.encode([Journal { ..saved_game(tab), hour }]))
}

pub fn read_text(tab: BrowserTab, selector: Str) -> Text { tab.texts(css(selector)).join(" | ") }

// Runs the clock until it shows this time, and pauses it.
pub fn play_until(tab: BrowserTab, time: Str) {
  tab.click("3×")
  tab.click(css(".play"))
  expect becomes_true(60s, () => read_text(tab, "#clock") == time)
  tab.click("Pause")
}

pub fn pick(tab: BrowserTab, beam: Str) {
  tab.press_in(css(".member[aria-label='{beam}']"), "enter")
}

pub fn give_order(tab: BrowserTab, beam: Str, order: Str) {
  tab.click(css(".member[aria-label='{beam}']"))
  tab.click(css(".orders button", text: order))
}

// Orders Replace on the hardest-worked rust.
pub fn send_riveters(tab: BrowserTab) {
  for key in ["f", "r"] { tab.press(key) }
}

// Runs the clock until it stops by itself, as it does for a held train or a closed bridge.
pub fn play_until_stopped(tab: BrowserTab) {
  tab.click("3×")
  tab.click(css(".play"))
  expect becomes_true(5m, () => read_text(tab, ".play") != "Pause")
}

pub fn add_to_list(tab: BrowserTab, beams: [Str]) {
  for beam in beams {
    pick(tab, beam)
    tab.click("Add to list")
  }
}

// What Morag's crew and Tam's are doing.
pub fn painters(tab: BrowserTab) -> Text { read_text(tab, ".crew-morag small, .crew-tam small") }

// Each row of the work list, with its beam and when that will be dry.
pub fn rows(tab: BrowserTab) -> List<Text> {
  tab.texts(css(".work-list :is(.name, .outlook)")).chunks(2).map(row => row.join(": "))
}
