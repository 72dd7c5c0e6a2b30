import test_tabs { BrowserTab, becomes_true, css, open_blank_tab, wait }
import ../playing { add_to_list, open_bridge, open_neglected, play_until_stopped, read_text }

with test_tabs

test "a press on the picture selects the beam that's under the pointer" {
  tab = open_bridge()
  tab.point_at("Post 1", 8, 40)
  tab.pointer_down()
  tab.pointer_up()
  expect read_text(tab, ".inspector h2") == "Post 1"
}

test "a beam can be tapped after zooming in" {
  tab = open_blank_tab()
  tab.add_touch_screen()
  tab.visit("/")
  tab.click("Zoom in")
  tab.tap("Deck 5")
  expect read_text(tab, ".inspector h2") == "Deck 5"
}

test "each listed beam is marked with its row, until the bridge closes" {
  set_time_limit(120s)
  tab = open_neglected(93)
  add_to_list(tab, ["Top 8", "Deck 3", "Post 1"])
  tab.click("Move Post 1 up")
  tab.click(css(".list-mark", text: "2"))
  expect read_text(tab, ".list-mark") == "1 | 2 | 3" and read_text(tab, ".inspector h2") == "Post 1"
  play_until_stopped(tab)
  expect tab.count(css(".list-mark")) == 0
}

// Day 4, 04:00, with a mark on Deck 3 and a load for every beam.
fn open_tagged(is_on_phone: Bool = false) -> BrowserTab {
  tab = open_neglected(70)
  if is_on_phone { tab.resize(360, 740) }
  add_to_list(tab, ["Deck 3"])
  tab.click("Peak load")
  tab
}

test "on a phone the marks and tags are large enough to read, and zooming in shows every tag" {
  set_time_limit(120s)
  tab = open_tagged(is_on_phone: true)
  for pin in [css(".list-mark text"), css(".load-tag:first-child text")] {
    expect tab.bounding_box(pin).height >= 12.0
  }

  expect tab.texts(css(".load-tag")).has("88%") and tab.count(css(".load-tag")) < 20
  expect not tab.overflows_horizontally(css("html"))
  for _ in 0..2 { tab.click("Zoom in") }
  expect becomes_true(2s, () => tab.count(css(".load-tag")) == 46)
}

fn resize(tab: BrowserTab, width: Int) {
  tab.resize(width, 800)
  wait(500ms)
}

// A text's own box includes the space between lines, so this goes by the shape behind it. In the
// picture's units, that's 22 high for a tag's text of 15, and 20 for a mark's of 17.
fn least_text_height(tab: BrowserTab) -> F64 {
  heights = tab.bounding_boxes(css(".load-tag rect")).map(box => box.height * 15.0 / 22.0)
    + tab.bounding_boxes(css(".list-mark circle")).map(box => box.height * 17.0 / 20.0)
  heights.min() else panic("nothing is tagged")
}

fn has_covered_tag(tab: BrowserTab) -> Bool {
  boxes = tab.bounding_boxes(css(".load-tag rect, .list-mark circle"))
  boxes.any(box => boxes.count(other => other.overlaps(box)) > 1)
}

test "on a tablet or a small laptop the tags that fit can be read, and zooming brings the rest" {
  set_time_limit(120s)
  tab = open_tagged()
  for width in [360, 991, 992, 1180, 1280, 1024] {
    resize(tab, width)
    expect least_text_height(tab) >= 11.0
    expect not has_covered_tag(tab) and tab.texts(css(".load-tag")).has("88%")
  }

  for _ in 0..2 { tab.click("Zoom in") }
  expect becomes_true(2s, () => tab.count(css(".load-tag")) == 46)
}

test "where the tags can be read at their usual size, they all show at that size" {
  tab = open_tagged()
  resize(tab, each(1920, 1415))
  expect tab.count(css(".load-tag[transform$='scale(1.00)']")) == 46
  expect tab.count(css(".list-mark[transform$='scale(1.00)']")) == 1
}

test "at any width, and zoomed in or not, the tags and marks can be read" {
  set_time_limit(300s)
  tab = open_tagged()
  if each(false, true) { tab.click("Zoom in") }
  for width in 360..2000 by 41 {
    resize(tab, width)
    expect least_text_height(tab) >= 11.0

    // Tags may touch only at their usual size, where none is left out.
    expect not has_covered_tag(tab) or tab.count(css(".load-tag[transform$='scale(1.00)']")) == 46
  }
}
