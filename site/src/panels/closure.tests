import test_tabs { css, wait }
import ../playing { open_bridge, open_neglected, play_until, play_until_stopped, read_text }

with test_tabs

test "a neglected bridge closes, and its score is still the record in the next game" {
  set_time_limit(300s)
  tab = open_bridge()
  play_until_stopped(tab)
  play_until_stopped(tab)
  expect read_text(tab, ".score strong") == "27 trains"
  expect read_text(tab, "#cause").starts_with("On day 5,")
  expect read_text(tab, "#cause").ends_with("for Brace 6a, which had 18% of its steel left.")
  expect tab.is_visible("That's your record.") and tab.is_disabled(css(".play"))

  tab.click(css("#cause button"))
  expect tab.is_disabled("Replace") and read_text(tab, "#replacement p") == "The bridge is closed"

  tab.click("Try it again")
  wait(10s)
  expect read_text(tab, ".masthead dd") == "0 | 27 | 06:00"
  play_until(tab, "08:00")
  expect read_text(tab, ".masthead dd") == "1 | 27 | 08:00"
  tab.reload()
  expect read_text(tab, "#record") == "27"
}

test "the briefing goes when the bridge closes, and comes back for the next game" {
  tab = open_neglected(93)
  expect tab.is_visible("Keep the trains running")
  play_until_stopped(tab)
  expect read_text(tab, "#clock") == "04:00" and read_text(tab, ".score") == "27 trains carried"
  expect not tab.is_visible("Keep the trains running") and tab.count(css(".inspector")) == 0

  tab.click("Try it again")
  expect tab.is_visible("Keep the trains running")
}

test "two tabs that play at once keep the better score" {
  set_time_limit(120s)
  (fast, slow) = (open_bridge(seed: 1), open_bridge(seed: 2))
  slow.click("Start")
  play_until(fast, "17:00")
  wait(5s)
  expect read_text(slow, "#carried") == "2"
  expect read_text(slow, "#record") == "4" and read_text(fast, "#record") == "4"
}

test "leaving a bridge in mid-game takes a second answer, and no time passes meanwhile" {
  tab = open_bridge()
  tab.click("Start")
  wait(3s)
  tab.click("New bridge")
  wait(30s)
  tab.click("Stay")
  expect read_text(tab, "#clock") == "07:00" and read_text(tab, "#bridge-name").ends_with("1892")

  tab.click("New bridge")
  tab.click("Leave")
  seed = tab.address().cut('=').1 else panic("the address names no bridge")
  expect seed != "1892" and read_text(tab, "#bridge-name").ends_with("No. {seed}")
  expect read_text(tab, "#clock") == "06:00"
}
