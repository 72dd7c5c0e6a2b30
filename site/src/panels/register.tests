import test_tabs { BrowserTab, css }
import ../playing { give_order, open_bridge, pick, play_until, read_text }

with test_tabs

fn first_row(tab: BrowserTab) -> Text {
  tab.texts(css(".register tbody tr:has(button) > *"))[..5].join(", ")
}

test "the table starts with the hardest-worked beam, and can find the thinnest" {
  tab = open_bridge()
  expect first_row(tab) == "Top 8, Rust, 66%, 66%, 3.1%"
  tab.click(css(".register thead button", text: "Steel"))
  expect first_row(tab).starts_with("Brace 7a, Rust, 33%, 48%")
  tab.click("Show Brace 7a")
  expect read_text(tab, ".inspector h2") == "Brace 7a"
}

// Each beam and its surface, from all five pages, in the table's order.
fn surfaces(tab: BrowserTab) -> List<(Text, Text)> {
  var found = List<(Text, Text)>()
  for page in 1..=5 {
    tab.click("Page {page}")
    for row in tab.texts(css(".register tbody :is(button, .swatch)")).chunks(2) {
      found.push((row[0], row[1]))
    }
  }

  found
}

test "the table says how much dry paint is left, as each beam's panel does" {
  set_time_limit(120s)
  tab = open_bridge()
  rows = surfaces(tab)
  expect rows.size == 46 and rows.has(("Deck 4", "Paint 15%")) and rows.has(("Deck 1", "Paint 71%"))
  for (beam, shown) in rows {
    pick(tab, beam)
    if shown.strip_prefix("Paint ") is some(figure) {
      expect read_text(tab, "#condition") == "Losing no steel. {figure} of its paint is left."
    } else {
      expect shown == "Rust" and read_text(tab, "#condition").starts_with("Rusting")
    }
  }
}

test "wet paint has no figure in the table" {
  set_time_limit(120s)
  tab = open_bridge()
  give_order(tab, "Top 8", "Whole job")
  for (time, shown) in [("13:00", "Paint"), ("14:00", "Paint"), ("15:00", "Paint 100%")] {
    play_until(tab, time)
    expect surfaces(tab).has(("Top 8", shown))
  }
}

test "sorting by surface puts the most worn paint straight after the rust" {
  tab = open_bridge()
  tab.click(css(".register thead button", text: "Surface"))
  shown = surfaces(tab).map(row => row.1)
  rusty = shown.count(surface => surface == "Rust")
  percents =
    shown[rusty..].filter_map(surface => surface.replace("Paint ", "").replace("%", "").to_int())
  expect rusty + percents.size == 46 and percents == percents.sorted()
  expect percents[0] < 10 and percents.last() == 100
}
