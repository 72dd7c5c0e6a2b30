import json
import random
import test_tabs { BrowserTab, css }
import ../playing { open_bridge, open_neglected, open_saved, pick, play_until_stopped, read_text }
import ../rules/design { Seed }
import ../rules/helpers { find }
import ../rules/playthrough { Playthrough }

with test_tabs

const left_alone = "On day 5, a train of 532 tonnes waited 12 hours. "
  + "At the end it would have overloaded Brace 6a, which had 18% of its steel left."

test "a neglected bridge closes, with a notice that says why, and takes no more orders" {
  set_time_limit(300s)
  tab = open_bridge()
  play_until_stopped(tab)
  play_until_stopped(tab)
  expect read_text(tab, ".score strong") == "27 trains"
  expect read_text(tab, "#cause") == left_alone
  expect tab.is_visible("That's your record.") and tab.is_disabled(css(".play"))

  tab.click(css("#cause button"))
  expect tab.is_disabled("Replace") and read_text(tab, "#replacement p") == "The bridge is closed"
}

fn close_while_replacing(beam: Str, hour: Int, seed: Seed = 1892) -> BrowserTab {
  tab = open_neglected(hour, seed: seed)
  pick(tab, beam)
  tab.press("r")
  play_until_stopped(tab)
  tab
}

test "the notice says nothing of a replacement that's in at the closing" {
  expect read_text(close_while_replacing("Deck 1", 89), "#cause") == left_alone
}

test "the notice speaks only of the closing hour, and names another beam that was cut out" {
  tab = close_while_replacing("Deck 1", 93)
  for _ in 0..2 {
    expect read_text(tab, "#cause")
      == "On day 5, a train of 532 tonnes waited 12 hours. At the end it would have overloaded "
        + "Deck 4, which had 64% of its steel left. Deck 1 was cut out for replacement."
    tab.reload()
  }

  for beam in ["Deck 4", "Deck 1"] {
    tab.click(css("#cause button", text: beam))
    expect read_text(tab, ".inspector h2") == beam
  }
}

test "the notice says so if the overloaded beam is the one that was cut out" {
  expect read_text(close_while_replacing("Deck 1", 69, seed: 1), "#cause")
    == "On day 4, a train of 508 tonnes waited 12 hours. At the end it would have overloaded "
      + "Deck 1, which was cut out for replacement."
}

// The riveters take an overloaded beam, any beam, or Deck 1, which some bridges can't stand
// without.
fn replaced_during_holds(seed: Seed, edit rng: random.Rng) -> Playthrough {
  var play = Playthrough(seed)
  while play.game.line != :closed {
    game = play.game
    if game.line is :held(since) and game.hour - since >= 7 and rng.below(3) == 0 {
      pools: List<List<Int>> = [game.overloaded(), game.positions(), [find(game, "Deck 1")]]
      beams = pools[rng.below(3)]
      play.make_move(beams[rng.below(beams.size)], :send(:replace)) catch _ { continue }
    }

    play.advance()
  }

  play
}

test "however the riveters were used, the notice says only what was so at the closing" {
  set_time_limit(120s)
  var rng = random.new(each(0..24))
  seed = Seed(rng.below(9999) + 1)
  play = replaced_during_holds(seed, edit rng)
  (game, journal) = (play.game, play.journal)
  tab = open_saved(json.encode([journal]), seed: seed)

  named = read_text(tab, ".departures li:first-child button")
  at = game.overloaded().first_where(at => game.name_of(at) == named) else panic("it's sound")
  opening = "On day {(game.hour + 6) / 24 + 1}, a train of {game.train().tonnes()} tonnes waited "
    + "12 hours. At the end it would have overloaded {named}, which"
  steel = "had {game.beams[at].steel / 100}% of its steel left."

  // A new beam is in five hours after it's ordered.
  notice = read_text(tab, "#cause")
  match journal.entries.first_where(entry => entry.hour + 5 > game.hour)?.at {
    none => expect notice == "{opening} {steel}"
    some(gap) if gap == at => expect notice == "{opening} was cut out for replacement."
    some(gap) =>
      expect notice == "{opening} {steel} {game.name_of(gap)} was cut out for replacement."
  }
}

test "the briefing goes when the bridge closes, and comes back for the next game" {
  tab = open_neglected(93)
  expect tab.is_visible("Keep the trains running")
  play_until_stopped(tab)
  expect read_text(tab, "#clock") == "04:00" and read_text(tab, ".score") == "27 trains carried"
  expect not tab.is_visible("Keep the trains running") and tab.count(css(".inspector")) == 0

  tab.click("Try it again")
  expect tab.is_visible("Keep the trains running")
}
