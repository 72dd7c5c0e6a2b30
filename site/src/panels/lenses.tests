import test_tabs { BrowserTab, css, wait }
import ../playing { open_bridge, read_text }

with test_tabs

test "the load view gives every beam its figure and its color" {
  tab = open_bridge()
  tab.resize(1920, 1080)
  expect tab.count(css(".load-tag")) == 0
  tab.click(css("[role=tab]", text: "Peak load"))
  tags = tab.texts(css(".load-tag"))
  expect tags.size == 46 and tags[..4] == ["25%", "58%", "39%", "58%"]
  expect tab.count(css(".member.band-working")) == 11
}

test "a corroded beam names those that it hands its load to" {
  tab = open_bridge()
  tab.press_in("Brace 6a", "enter")
  expect read_text(tab, "#handover p")
    == "Being thin, it carries 128 kN less than a new one would. These take up the most:"
  expect read_text(tab, "#handover li") == "Brace 6b +84 kN | Deck 6 +60 kN | Post 6 +56 kN"
  expect read_text(tab, ".gain-tag") == "+60 | +84 | +56"

  tab.press_in("Brace 4a", "enter")
  expect tab.count(css("#handover li")) == 0 and tab.count(css(".gain-tag")) == 0
}

// A beam's transform begins "translate(X Y)".
fn start_y(tab: BrowserTab, beam: Str) -> F64? {
  (place, _) = (try tab.attribute(beam, "transform")).cut(')')
  (try place.cut(' ').1).to_float()
}

test "a train sags a bowstring, squeezing its top and pulling its deck" {
  tab = open_bridge(seed: 1)
  tab.click("Live forces")
  expect start_y(tab, "Deck 5") == 330.0
  tab.click("Start")
  wait(5500ms)
  expect start_y(tab, "Deck 5") is some(y) and y > 332.0
  expect tab.count(css(".squeezed[aria-label^='Top']")) == 9
  expect tab.count(css(".pulled[aria-label^='Deck']")) == 9
}
