import test_tabs { BrowserTab, css }
import ../playing { open_bridge, read_text }

with test_tabs

fn first_row(tab: BrowserTab) -> Text {
  tab.texts(css(".register tbody tr:has(button) > *"))[..5].join(", ")
}

test "the table starts with the hardest-worked beam, and can find the thinnest" {
  tab = open_bridge()
  expect first_row(tab) == "Top 8, Rust, 66%, 66%, 3.1%"
  tab.click(css(".register thead button", text: "Steel"))
  expect first_row(tab).starts_with("Brace 7a, Rust, 33%, 48%")
  tab.click("Show Brace 7a")
  expect read_text(tab, ".inspector h2") == "Brace 7a"
}
