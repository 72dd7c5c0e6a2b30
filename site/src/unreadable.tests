// Saved text that's been damaged, or written by hand.
import json
import random
import test_tabs { BrowserTab, css, wait }
import ./playing { open_bridge, open_saved, play_until, read_text, send_riveters }
import ./rules/journal { Entry, Journal }

with test_tabs

const notice = "A saved game couldn't be read."

const good_and_bad = `[{"seed":5,"hour":30,"entries":[]},`
  + `{"seed":1892,"hour":5,"entries":[{"hour":0,"at":3,"order":"blast"}]}]`

fn standing(tab: BrowserTab) -> Text { read_text(tab, "#carried, #day, #clock") }

test "a good game loads and is kept, though another can't be read" {
  tab = open_saved(good_and_bad, seed: 5)
  expect standing(tab) == "10 | Day 2 | 12:00" and tab.is_visible(notice)
  send_riveters(tab)
  tab.reload()
  expect standing(tab) == "10 | Day 2 | 12:00" and tab.is_visible("Recall Ishbel's riveters")
}

test "a game that can't be read starts afresh, and an order there leaves the others alone" {
  tab = open_saved(good_and_bad)
  expect standing(tab) == "0 | Day 1 | 06:00" and tab.is_visible(notice)
  send_riveters(tab)
  tab.visit("/?bridge=5")
  expect standing(tab) == "10 | Day 2 | 12:00" and not tab.is_visible("Recall Ishbel's riveters")
}

test "a save that can't be read or played gets a notice, which doesn't stop play" {
  tab = open_saved(
    each(
      "rubbish",
      `[{"seed":1892,"hour":50,"entr`,
      `[{"seed":1892,"hour":5,"entries":[{"hour":0,"at":99,"order":"paint"}]}]`,
    )
  )
  expect standing(tab) == "0 | Day 1 | 06:00"
  wait(1m)
  play_until(tab, "08:00")
  expect tab.is_visible(notice)
  tab.reload()
  expect read_text(tab, "#clock") == "08:00" and not tab.is_visible(notice)
}

test "the notice is given once, and can be dismissed" {
  tab = open_saved(good_and_bad)
  expect tab.count(css(".toast")) == 1
  tab.click("Dismiss")
  play_until(tab, "07:00")
  expect not tab.is_visible(notice)
}

test "a browser with nothing saved shows no notice" {
  expect not open_bridge().is_visible(notice) and not open_saved("[]").is_visible(notice)
}

const unreadable: List<Str> = [
  `null`,
  `7`,
  `"game"`,
  `[]`,
  `{}`,
  `{"seed":0}`,
  `{"seed":10000}`,
  `{"seed":"9"}`,
  `{"seed":9,"seed":9}`,
  `{"seed":9,"hour":1.5}`,
  `{"seed":9,"hour":1e400}`,
  `{"seed":9,"entries":{}}`,
  `{"seed":9,"entries":[{"hour":0}]}`,
  `{"seed":9,"entries":[{"hour":0,"at":3,"list":"shuffle"}]}`,
]

const unplayable = `{"seed":9,"hour":5,"entries":[{"hour":0,"at":99,"order":"paint"}]}`

test "whatever is beside them, good games load and are kept, and the page says what it found" {
  set_time_limit(120s)
  good = [
    Journal { seed: 1, hour: 1 },
    Journal { seed: 2, hour: 2, entries: [Entry(1, 2, :send(:replace))] },
    Journal { seed: 3, hour: 3, id: "a" },
  ]

  kind = each(0..=unreadable.size)
  var rng = random.new(kind), items = good.map(journal => json.encode(journal))
  for _ in 0..=rng.below(2) {
    items.insert(rng.below(items.size + 1), unreadable.get(kind) else unplayable)
  }

  seed = each(3, 9)
  tab = open_saved("[{items.join(",")}]", seed: seed)
  expect tab.is_visible(notice) == (kind < unreadable.size or seed == 9)
  expect read_text(tab, "#clock") == if seed == 3 { "09:00" } else { "06:00" }

  send_riveters(tab)
  kept = json.decode<List<Journal>>(tab.stored(:local, "games") else panic("nothing is saved"))
  expect kept[0].seed == seed and kept[0].entries.size == 1
  for journal in good { expect journal.seed == seed or kept.has(journal) }
}
