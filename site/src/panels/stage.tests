import test_tabs { css, open_blank_tab }
import ../playing { open_bridge, read_text }

with test_tabs

test "a press on the picture selects the beam that's under the pointer" {
  tab = open_bridge()
  tab.point_at("Post 1", 8, 40)
  tab.pointer_down()
  tab.pointer_up()
  expect read_text(tab, ".inspector h2") == "Post 1"
}

test "a beam can be tapped after zooming in" {
  tab = open_blank_tab()
  tab.add_touch_screen()
  tab.visit("/")
  tab.click("Zoom in")
  tab.tap("Deck 5")
  expect read_text(tab, ".inspector h2") == "Deck 5"
}
