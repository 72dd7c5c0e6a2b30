import test_tabs { becomes_true, css, open_blank_tab }
import ../playing { add_to_list, open_bridge, open_neglected, play_until_stopped, read_text }

with test_tabs

test "a press on the picture selects the beam that's under the pointer" {
  tab = open_bridge()
  tab.point_at("Post 1", 8, 40)
  tab.pointer_down()
  tab.pointer_up()
  expect read_text(tab, ".inspector h2") == "Post 1"
}

test "a beam can be tapped after zooming in" {
  tab = open_blank_tab()
  tab.add_touch_screen()
  tab.visit("/")
  tab.click("Zoom in")
  tab.tap("Deck 5")
  expect read_text(tab, ".inspector h2") == "Deck 5"
}

test "each listed beam is marked with its row, until the bridge closes" {
  set_time_limit(120s)
  tab = open_neglected(93)
  add_to_list(tab, ["Top 8", "Deck 3", "Post 1"])
  tab.click("Move Post 1 up")
  tab.click(css(".list-mark", text: "2"))
  expect read_text(tab, ".list-mark") == "1 | 2 | 3" and read_text(tab, ".inspector h2") == "Post 1"
  play_until_stopped(tab)
  expect tab.count(css(".list-mark")) == 0
}

test "on a phone the marks and tags are large enough to read, and zooming in shows every tag" {
  set_time_limit(120s)
  tab = open_neglected(70)
  tab.resize(360, 740)
  add_to_list(tab, ["Deck 3"])
  tab.click("Peak load")
  for pin in [css(".list-mark text"), css(".load-tag:first-child text")] {
    expect tab.bounding_box(pin).height >= 12.0
  }

  expect tab.texts(css(".load-tag")).has("88%") and tab.count(css(".load-tag")) < 20
  expect not tab.overflows_horizontally(css("html"))
  for _ in 0..2 { tab.click("Zoom in") }
  expect becomes_true(2s, () => tab.count(css(".load-tag")) == 46)
}
