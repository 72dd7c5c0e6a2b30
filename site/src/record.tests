import json
import test_tabs { BrowserTab, wait }
import ./playing { open_bridge, open_neglected, play_until, play_until_stopped, read_text }
import ./rules/journal { Journal }

with test_tabs

// The first bridge has carried 27 trains by then, and closes in the next hour.
const last_open_hour = 93

fn saved_record(tab: BrowserTab) -> Record? {
  json.try_decode<Record>(try tab.stored(:local, "record"))
}

test "only a better score takes the record, and a tie leaves it with the first bridge" {
  (trains, kept, standing) = each(
    (26, Record { trains: 27, bridge: "Portbrine Firth" }, "That's your record."),
    (27, Record { trains: 27, bridge: "Kilhaar Kyle" }, "That's your record."),
    (28, Record { trains: 28, bridge: "Kilhaar Kyle" }, "Your record is 28, at Kilhaar Kyle."),
  )

  tab = open_neglected(last_open_hour)
  tab.store(:local, "record", json.encode(Record { trains, bridge: "Kilhaar Kyle" }))
  play_until_stopped(tab)
  expect saved_record(tab) == kept and read_text(tab, "#standing") == standing
}

test "a record that couldn't be saved is saved once there's room, even in the next game" {
  tab = open_bridge()
  tab.set_storage_full(true)
  tab.store(:local, "games", json.encode([Journal { seed: 1892, hour: last_open_hour }]))
  play_until_stopped(tab)
  expect saved_record(tab) is none

  tab.set_storage_full(false)
  tab.click("Try it again")
  expect saved_record(tab) == Record { trains: 27, bridge: "Portbrine Firth" }
}

test "a finished game whose record was never saved still counts" {
  tab = open_neglected(last_open_hour + 1)
  tab.click("Try it again")
  expect saved_record(tab) == Record { trains: 27, bridge: "Portbrine Firth" }
}

test "the record covers the score, whether the game was loaded or came from another tab" {
  (hour, trains) = each((2, 1), (50, 17), (90, 27))
  tab = open_bridge()
  tab.store(:local, "games", json.encode([Journal { seed: 1892, hour }]))
  if each(false, true) {
    tab.store(:local, "record", "rubbish")
    tab.reload()
  }

  expect read_text(tab, "#carried, #record") == "{trains} | {trains}"
}

test "a closed bridge's score is still the record in the next game" {
  tab = open_neglected(last_open_hour)
  play_until_stopped(tab)
  tab.click("Try it again")
  wait(10s)
  expect read_text(tab, ".masthead dd") == "0 | 27 | 06:00"
  play_until(tab, "08:00")
  expect read_text(tab, ".masthead dd") == "1 | 27 | 08:00"
  tab.reload()
  expect read_text(tab, "#record") == "27"
}

test "two tabs that play at once keep the better score" {
  set_time_limit(120s)
  (fast, slow) = (open_bridge(seed: 1), open_bridge(seed: 2))
  slow.click("Start")
  play_until(fast, "17:00")
  wait(5s)
  expect read_text(slow, "#carried") == "2"
  expect read_text(slow, "#record") == "4" and read_text(fast, "#record") == "4"
}
