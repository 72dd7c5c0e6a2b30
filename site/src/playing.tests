// Helpers for the page's tests.
import test_tabs { BrowserTab, becomes_true, css, open_tab }

pub fn open_bridge(seed: Int = 1892) -> BrowserTab {
  tab = open_tab("/?bridge={seed}")
  tab.set_frame_rate(4)
  tab
}

pub fn read_text(tab: BrowserTab, selector: Str) -> Text { tab.texts(css(selector)).join(" | ") }

// Runs the clock until it shows this time, and pauses it.
pub fn play_until(tab: BrowserTab, time: Str) {
  tab.click("3×")
  tab.click(css(".play"))
  expect becomes_true(60s, () => read_text(tab, "#clock") == time)
  tab.click("Pause")
}

pub fn give_order(tab: BrowserTab, beam: Str, order: Str) {
  tab.click(css(".member[aria-label='{beam}']"))
  tab.click(css(".orders button", text: order))
}

// Runs the clock until it stops by itself, as it does for a held train or a closed bridge.
pub fn play_until_stopped(tab: BrowserTab) {
  tab.click("3×")
  tab.click(css(".play"))
  expect becomes_true(5m, () => read_text(tab, ".play") != "Pause")
}
