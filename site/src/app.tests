import test_tabs { becomes_true, css, wait }
import ./playing { open_bridge, open_neglected, play_until, read_text, rows }

with test_tabs

test "the first game in README.md goes as it says" {
  set_time_limit(300s)
  tab = open_bridge()
  tab.click("Find the hardest-worked rust")
  expect read_text(tab, ".inspector h2, #steel strong") == "Top 8 | 66%"
  tab.click("Add to list")
  expect rows(tab) == ["Top 8: Dry by day 1, 15:00"]
  expect read_text(tab, ".crew-morag small") == "Scraping Top 8 · free at 08:00"

  tab.click("Start")
  expect becomes_true(30s, () => read_text(tab, "#clock") == "15:00")
  expect read_text(tab, "#condition") == "Losing no steel. 100% of its paint is left."
  expect rows(tab).is_empty() and read_text(tab, "#carried") == "3"

  tab.click("3×")
  expect becomes_true(90s, () => read_text(tab, ".play") == "Resume")
  expect read_text(tab, "#day, #clock") == "Day 4 | 16:00"
  expect read_text(tab, ".hold-notice").starts_with("Coal train held. It would overload Brace 6a.")
  tab.click(css(".hold-notice button"))
  expect read_text(tab, "#replacement p") == "In by 21:00. The train can cross at 21:00"
  tab.click("Replace")
  tab.click("Resume")
  expect becomes_true(10s, () => read_text(tab, "#carried") == "28")
  expect read_text(tab, "#clock") == "22:00"
}

test "the page draws every beam and pier of the bridge that its address names" {
  cantilever = open_bridge()
  expect cantilever.count(css(".member")) == 46 and cantilever.count(css(".pier")) == 2
  bowstring = open_bridge(seed: 1)
  expect bowstring.count(css(".member")) == 40 and bowstring.count(css(".pier")) == 0
}

test "time passes only between Start and Pause" {
  tab = open_bridge()
  wait(10s)
  expect read_text(tab, "#clock") == "06:00"
  tab.click("Start")
  wait(3s)
  tab.click("Pause")
  wait(30s)
  expect read_text(tab, "#clock") == "07:00" and tab.is_visible("Resume")
}

// Three hours take nine seconds at the normal pace.
test "the fast pace is about three times the normal one" {
  tab = open_bridge()
  tab.click("3×")
  tab.click("Start")
  wait(3750ms)
  expect read_text(tab, "#clock") == "09:00"
}

test "the signal clears for each train, which is drawn whole and counted once it's over" {
  tab = open_bridge()
  play_until(tab, "10:00")
  expect tab.count(css(".signal.clear")) == 1 and tab.count(css(".train.goods .vehicle")) == 6
  expect read_text(tab, "#carried") == "1"
  play_until(tab, "11:00")
  expect tab.count(css(".signal.clear")) == 0 and tab.count(css(".vehicle")) == 0
  expect read_text(tab, "#carried") == "2"
}

test "the page fits a phone" {
  tab = open_bridge()
  tab.resize(360, 740)
  tab.press("f")
  expect not tab.overflows_horizontally(css("html"))
}

test "a coal train crosses a rusty bridge at the screen's own frame rate" {
  set_time_limit(120s)
  tab = open_neglected(69)
  tab.set_frame_rate(60)
  for key in ["f", "w", "p"] { tab.press(key) }
  wait(7500ms)
  expect read_text(tab, "#carried") == "24"
}

test "random presses break nothing, at the start, in a hold or after the end" {
  set_time_limit(120s)
  open_neglected(each(0, 82, 94)).run_random_steps(40)
}
