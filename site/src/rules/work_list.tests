import ./game { Game, ListRefusal, Refusal }
import ./helpers { add_all, dozen, find, listed_at, pass, sound_except }

fn job_of(game: Game, crew: Crew) -> Text {
  at = game.place_of(crew) else return "free"
  "{game.activity(at)?.name else "idle"} {game.name_of(at)}"
}

// What Morag's crew and Tam's are doing.
fn painters(game: Game) -> Text { "{job_of(game, :morag)}, {job_of(game, :tam)}" }

// The same, for each of the coming hours.
fn shifts(edit game: Game, hours: Int) -> List<Text> {
  var found = List<Text>()
  for _ in 0..hours {
    found.push(painters(game))
    game.advance()
  }

  found
}

fn rows(game: Game) -> Text { game.list.map(at => game.name_of(at)).join(", ") }

test "two crews fit four beams' coats around each other" {
  var game = listed_at(0, dozen[..4])
  expect shifts(edit game, 9) == [
    "scraping Top 8, scraping Brace 4b",
    "scraping Top 8, scraping Brace 4b",
    "priming Top 8, priming Brace 4b",
    "scraping Deck 3, scraping Deck 2",
    "scraping Deck 3, scraping Deck 2",
    "priming Deck 3, priming Deck 2",
    "painting Top 8, painting Brace 4b",
    "free, free",
    "free, free",
  ]

  expect rows(game) == "Deck 3, Deck 2" and painters(game) == "painting Deck 3, painting Deck 2"
  pass(edit game, 3)
  expect rows(game) == ""
  for name in dozen[..4] { expect game.beams[find(game, name)].surface is :painted(_) }
}

// The shower takes hours 12 and 13.
test "primer and paint wait until they can dry before the rain" {
  (added, primed, painted) = each((3, 5, 9), (4, 6, 14), (6, 8, 14), (7, 14, 18), (11, 14, 18))
  var game = listed_at(added, ["Top 8"])
  for ahead, shift in shifts(edit game, 20 - added) {
    expect shift == match added + ahead {
      _ if ahead < 2 => "scraping Top 8, free"
      hour if hour == primed => "priming Top 8, free"
      hour if hour == painted => "painting Top 8, free"
      else => "free, free"
    }
  }
}

test "a beam with dry paint waits for it to wear through" {
  var game = listed_at(0, ["Brace 8a", "Top 5"])
  expect shifts(edit game, 10).all(shift => shift == "free, free")
  expect painters(game) == "scraping Brace 8a, free" and rows(game) == "Brace 8a, Top 5"
}

test "a beam that has rusted through is passed over until it's replaced" {
  var game = sound_except("Brace 5a", Beam(0, :rusty))
  add_all(edit game, ["Brace 5a"])
  expect painters(game) == "free, free"
  game.send(find(game, "Brace 5a"), :replace)
  expect shifts(edit game, 5).all(shift => shift == "free, free")
  expect painters(game) == "scraping Brace 5a, free"
}

test "paint that was ordered by hand takes a beam off the list, but only if it dries" {
  (hour, left) = each((3, ""), (4, "Top 8"))
  var game = listed_at(hour, [])
  game.send(find(game, "Top 8"), :all_coats)
  add_all(edit game, ["Top 8"])
  pass(edit game, 8)
  expect rows(game) == "Top 8"
  pass(edit game, 1)
  expect rows(game) == left
}

test "a crew whose beam is removed goes on to the next, and its scraping is lost" {
  var game = listed_at(0, dozen[..3])
  pass(edit game, 1)
  game.remove_from_list(find(game, "Top 8"))
  expect painters(game) == "scraping Deck 3, scraping Brace 4b"
  add_all(edit game, ["Top 8"])
  game.remove_from_list(find(game, "Deck 3"))
  pass(edit game, 1)
  expect painters(game) == "scraping Top 8, priming Brace 4b"
}

test "moving a row interrupts nobody, but decides what's taken next" {
  var game = listed_at(0, dozen[..4])
  game.move_in_list(find(game, "Deck 2"), 0)
  expect rows(game) == "Deck 2, Top 8, Brace 4b, Deck 3"
  expect painters(game) == "scraping Top 8, scraping Brace 4b"
  pass(edit game, 3)
  expect painters(game) == "scraping Deck 2, scraping Deck 3"
}

test "a change to the list is refused for each reason" {
  var game = listed_at(0, dozen)
  (listed, other) = (find(game, "Top 8"), find(game, "Deck 9"))
  expect game.add_to_list(other) fails ListRefusal.full
  expect game.add_to_list(listed) fails ListRefusal.listed
  expect game.remove_from_list(other) fails ListRefusal.not_listed
  expect game.move_in_list(other, 0) fails ListRefusal.not_listed
  expect game.move_in_list(listed, each(-1, 12)) fails ListRefusal.no_such_row
  expect game == listed_at(0, dozen)
}

// The bridge closes at hour 94, just as the first two beams are scraped.
test "once the bridge has closed, nothing is taken from the list and it can't be changed" {
  var game = listed_at(92, dozen[..3])
  at = find(game, "Top 8")
  pass(edit game, 2)
  expect game.line == :closed and painters(game) == "free, free"
  expect game.beams[game.list[2]].steel > 0
  expect game.add_to_list(0) fails ListRefusal.closed
  expect game.remove_from_list(at) fails ListRefusal.closed
  expect game.move_in_list(at, 0) fails ListRefusal.closed
}

test "an order takes the crew whose beam is lower on the list" {
  var game = listed_at(0, dozen[..3])
  pass(edit game, 1)
  (moved, after) = each(
    ("Brace 4b", "scraping Deck 2, scraping Brace 4b"),
    ("Top 8", "scraping Top 8, scraping Deck 2"),
  )
  game.move_in_list(find(game, moved), 0)
  game.send(find(game, "Deck 2"), :all_coats)
  expect painters(game) == after
}

test "an order takes a free crew before one that's on list work" {
  var game = listed_at(0, ["Top 8"])
  game.send(find(game, "Deck 2"), :scrape)
  expect painters(game) == "scraping Top 8, scraping Deck 2"
}

test "an order for a listed beam moves just its own crew, and starts the scraping again" {
  var game = listed_at(0, dozen[..3])
  pass(edit game, 1)
  game.send(find(game, "Top 8"), :scrape)
  pass(edit game, 1)
  expect painters(game) == "scraping Top 8, priming Brace 4b"
}

test "riveters take a beam from its painters, who go on to the next" {
  var game = listed_at(0, dozen[..3])
  game.send(find(game, "Top 8"), :replace)
  expect painters(game) == "scraping Deck 3, scraping Brace 4b"
}

test "a refused order moves nobody, and list work can't be recalled" {
  var game = listed_at(0, dozen[..3])
  game.send(find(game, "Post 1"), :replace)
  pass(edit game, 1)
  (before, at) = (copy game, find(game, "Top 8"))
  expect game.send(at, :paint) fails Refusal.out_of_order
  expect game.send(at, :replace) fails Refusal.no_crew
  expect not game.can_recall(at)
  game.recall(at)
  expect game == before
}
