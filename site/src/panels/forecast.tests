import test_tabs { css }
import ../playing { open_bridge, open_neglected, play_until, read_text }

with test_tabs

test "it rains in just the hours that the forecast marks" {
  set_time_limit(120s)
  tab = open_bridge()
  expect read_text(tab, ".weather-shower .when") == "18 | 19"
  for (time, showers) in [("17:00", 0), ("18:00", 1), ("19:00", 1), ("20:00", 0)] {
    play_until(tab, time)
    expect tab.count(css(".rain")) == showers
    expect tab.count(css(".weather-shower:first-child")) == showers
  }
}

test "night falls, and the next day's gale is forecast" {
  set_time_limit(120s)
  tab = open_bridge()
  play_until(tab, "01:00")
  expect tab.count(css(".scene.night")) == 1 and read_text(tab, "#day").lower_ascii() == "day 2"
  expect read_text(tab, ".weather-gale .when") == "15 | 16 | 17 | 18"
}

test "what a gale does can be found out without a mouse" {
  tab = open_bridge()
  tab.press_in("How to play", "enter")
  expect tab.has_text(css(".handbook"), "Spray triples the rust")
}

test "every tooltip is on a button, or its advice is in the handbook" {
  tab = open_neglected(each(19, 82, 94))
  tab.press("f")
  tab.press_in("How to play", "enter")
  hours = tab.count(css(".forecast li"))
  expect tab.count(css("[data-tip]:not(button)")) == hours
  for place in 1..=hours {
    tip = tab.attribute(css(".forecast li:nth-child({place})"), "data-tip") else ""
    advice = tip.cut_text(". ").1 else panic("the hour has no advice")
    expect tab.has_text(css(".handbook"), advice)
  }
}
