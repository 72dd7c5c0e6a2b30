# Rust Never Finishes

This is a game in a web page. Salt spray eats at a steel bridge while trains keep crossing it. You have two crews of painters and one of riveters, and they can't save every beam. A thin beam hands its load to the others, so the ugliest patch may matter least. Your record is the most trains that a bridge has carried before it had to close.

## Running it

The game is written in Stet, whose pages are experimental, and it has been tried only in Chromium. You need Stet, and Node 22.15 or later.

    stet run        # serves the game, and with --watch rebuilds it as you edit
    stet test       # runs the tests, which need Chromium
    stet prove      # proves the claims
    stet release    # writes the site to site/dist

## What's proved, and what's only tested

The main rules are proved for every game. They say when a train is held and the bridge closes, what coats and replacements do to a beam, when an order is refused, what the work list may do, and which games a save keeps. The proofs cover the code in site/src/rules. They don't show that it always finishes, or that it never stops with an error.

Calculating the forces is only tested. So are the choice of which crew takes which coat, most of the forecasts, storing and loading, and the generated bridges, trains and weather. So is everything that the page shows, and that each button and key gives the right order. Under "The rules", a rule is proved only if it's in a list headed **Proved**.

## A first game

1. Run `stet run`, and open <http://127.0.0.1:8080/?bridge=1892>. If you've played that bridge before, use a private window.
2. Press **Find the hardest-worked rust**. The panel shows Top 8, with 66% of its steel left.
3. Press **Add to list**. Its row says "Dry by day 1, 15:00", and Morag's painters are "Scraping Top 8 · free at 08:00".
4. Press **Start**. At 15:00, about half a minute later, three trains have crossed, and the panel says "Losing no steel. 100% of its paint is left."
5. Press **3×**, and leave the other beams to rust for a minute or so. On day 4 at 16:00 the clock stops, and a notice says "Coal train held. It would overload Brace 6a."
6. Press **Brace 6a** in that notice. The line under Replace says "In by 21:00. The train can cross at 21:00". Press **Replace** and then **Resume**, and by 22:00 you've carried 28 trains.

**How to play**, in the page, teaches the rest and lists the keys.

## The rules

### Bridges, trains and forces

There are 9,999 bridges, and an address such as `?bridge=7` gives a friend the same steel, weather and trains. Trains get heavier and gales more frequent, so every bridge closes in the end.

**Proved**

- A train is held whenever the calculated forces would overload any beam, and only then, so it may cross a gap in the deck. The forces are always for that train, and for the steel that's there now. Each is the greatest pull or squeeze at any step of the crossing.
- The bridge closes when a train has waited 12 hours and still can't cross, no sooner and no later. After that, nothing in the game can change.
- The score goes up by one for each crossing, and in no other way. A crossing takes an hour, and the next train is due two hours after it.
- No beam is said to hand over a negative load, or to take up its own.

**Only tested**

- The bridge is a flat, pin-jointed truss. A beam has the same limit pulled or squeezed, with no buckling.
- Forces are rounded to the nearest kilonewton, and an exact half goes down. A load that's handed over or taken up is the difference between two such figures: what a beam must bear now, and what it would if the picked beam were new.
- A missing beam must bear nothing if the frame can stand without it, and otherwise the force that would keep the frame from falling. If several missing beams could share that, they share it as if they were all of one size.

### Paint and steel

**Proved**

- Coats count only in the order of scraping, primer and paint. Each needs a crew that's been given that work, and none goes on top of a wet one. Scraping takes two hours in any weather. Primer and paint each take an hour without rain, and are then wet for three hours and for two.
- Paint stops further loss without restoring steel. Unless it's being replaced, a beam with any paint on it keeps just the steel that it has. A rusty beam loses steel at the spray's full rate, a new or scraped one at half of that, and a primed one at a quarter.
- Rain spoils only a wet coat. Wet primer goes back to rust, and wet paint to freshly dried primer.
- Unless the beam is replaced, scraped steel rusts over in 8 hours, dry primer in 24, and dry paint when the spray has worn through it.
- Only a finished replacement brings back strength, which is in proportion to steel. The riveters cut the beam out after one hour, and can't be recalled after that. Four hours later it's as strong as new, and needs all three coats.
- A replacement uses one spare, which comes back if the riveters are recalled. There are two at first and one more for every eighth train, and there's no other way to get one.

**Only tested**

- Paint lasts about three days at the deck and longer above it, so the job is never finished.

### Orders

**Scrape**, **Prime** and **Paint** each order one coat. **Whole job** orders all that are left, but its crew stands idle while the primer dries. **Replace** sends the riveters. You can give orders and change the work list while the clock is paused.

**Proved**

- An order is refused just when the bridge is closed, the beam already has an order, this one doesn't suit its surface, every crew of that trade has an order, or it needs a spare and there's none. So list work never causes a refusal, and painters take an order on a beam that has rusted through, though it can do no good.
- A refused order changes nothing, and one that's taken disturbs no other order. No crew is on two beams at once.
- Painters stay until their job has no work left, unless something that you do calls them away.
- Giving an order or changing the list has no instant effect on the clock, a train, the score, or any beam's steel or coats.

### Touching up

On a beam with dry paint, however much is left, **Touch up** (key T) takes Whole job's place.

**Proved**

- A touch-up is only ever ordered by hand, and never taken from the work list. Each order needs three hours of work without rain, so work stops in a shower and goes on afterwards, and Recall loses the hours worked.
- It renews dry paint, and does nothing else. Meanwhile the paint wears as usual. If it lasts into the third hour of work, the beam ends with 100% of its paint, already dry. If it wears through first, the beam rusts and the crew leaves.

### The work list

**Add to list** leaves a beam's coats to the painters.

**Proved**

- The list holds at most 12 beams, in any state and each once, and a new one goes last.
- A beam leaves when it's removed or wet paint on it dries, whoever put that on, and at no other time. So one with dry paint waits for that to wear through, even if it's touched up, and one that's being replaced waits for its new steel.
- Painters take one coat at a time, and only on a listed beam. While the bridge is open, none are free if there's a coat that they may take.
- Rain never spoils a coat from the list. Painters may scrape in any weather, but they prime only if there's no shower in this hour or the next three, and paint only if there's none in this hour or the next two.
- Adding or moving a row interrupts nobody, and removing one interrupts only list work on that beam.

**Only tested**

- Morag's crew chooses before Tam's. Each takes priming first, then painting and then scraping, on the highest beam that needs it and has steel and no crew. It finishes that coat even if the beam rusts through meanwhile. No crew takes a coat in the closing hour.
- A crew on list work has no Recall. It leaves if its beam is removed or gets an order. If an order needs painters when none are free, it gets the crew that's lower on the list. A crew that leaves loses any half-done scraping.
- The other rows keep their order when one is moved or leaves.
- The list is saved with the game, and starting afresh empties it. It isn't shown once the bridge has closed.

### Forecasts

Every forecast supposes that you give no more orders and leave the list alone, and counts what the list will do. But the line under a button and a crew's "free at" speak of just the one job.

**Proved**

- The forecast behind "The train can cross at 21:00" comes true. So does the one behind "Touched up by 09:00": the bridge is open then, and the beam has 100% of its paint. That the line under a button is worked out for that button's order is only tested.
- On a closed bridge, the first train card has the train that was held, and a beam that it would overload at the closing.

**Only tested**

- The train cards say whether each coming train can cross.
- The line under each order says when the work will be done, or that rain will spoil it, the beam will rust over or the bridge will close first. A notice says when work has been lost.
- Each row of the list says when its paint will be dry, or "Rusted through" if it has no steel and no riveters. Otherwise it says "Not before the bridge closes", as it does if the paint would dry just at the closing.
- While a train is held, the line under Replace gives the first of these that applies:
  1. The train gets across before the closing: "In by 21:00. The train can cross at 21:00". That may be before or after the beam is in. If another train would be held by the time that it's in, the line adds "A later train will have to wait". Either way it's green, and Replace is highlighted in place of Add to list.
  2. The bridge closes by the time that the beam would be in: "The bridge would still close at 04:00".
  3. Otherwise it warns "In by 21:00, but the train would still overload Deck 8", naming the beam that the train's card would at that hour.

### The page

- **Peak load** colors each beam by how near it is to its limit. **Live forces** shows the pulls and squeezes that follow a train across. The sag in the picture is exaggerated.
- The picture marks each listed beam with its row. Where their text would be under 11 pixels high, as in a window less than about 1,410 wide, the marks and tags are drawn larger. A mark stops growing before it could cover another. The tags that fit are shown, from the highest load down, and zooming in brings back the rest.
- The table says how much dry paint is left, as in "Paint 32%", and sorting it by Surface puts painted beams in that order. A beam that has rusted through is "Missing", with no figure for its paint.
- "Find the hardest-worked rust" skips listed beams. "Pause when a crew finishes" doesn't pause for a crew that goes straight on to list work.
- Each shortcut acts once for a press, however long it's held.
- The notice on a closed bridge speaks only of the closing hour. It names the train and the beam on the first card, and says how much steel that had left, or that the riveters had it out. If they had another beam out, it names that too.

### Saved games

The browser keeps your record, and your games on the last eight bridges that you've played.

**Proved**

- A save never replaces a game that has an hour or an order that the saving tab hasn't seen, unless that game can't be played. Such a save is refused, and changes nothing.
- A save that isn't refused keeps its game, and the games on the last seven other bridges. A bridge that's only been looked at pushes none of them out, and the search for a new bridge never picks one that has a saved game.

**Only tested**

- If a bridge is open in two tabs, each keeps up with what you play in the other, and follows a restart there. The rule for saves is told what a tab has seen, and a tab that's up to date is never refused.
- A saved recall that doesn't fit is skipped. A game with any other move that doesn't fit can't be played, and starts afresh. It's dropped at its own bridge's next save, and until then it counts as one of the eight.
- So long as the saved text is still a list, each good game in it loads and is kept, and only one that can't be read starts afresh. If it isn't a list, as when it's cut short, they all do. What can't be read is dropped at the next save.
- The page says "A saved game couldn't be read." if, as it opens, it can't read the text or any game in it, or can't play this bridge's game. The notice stays until it's dismissed, and doesn't stop play. Nothing is said of another bridge's unplayable game until that bridge is opened.

**Limits**

- There's no list of saved games, so only a bridge's number leads back to one. A ninth game drops the oldest without asking, even if it's open.
- A tab never forces a save that the browser's storage refused. If another tab has saved since, it shows a notice and saves nothing more until it's reloaded, which loses its unsaved play.
- A tab that the browser has put to sleep can miss another's saves. It catches up by its next save at the latest, and the move, hour or restart that it was saving is dropped.
- A restart with nothing played yet is saved only until another bridge is. A tab that sleeps through both keeps the old game, until the new one is played.
- Going back to an older release can damage or lose saved games that use the work list or touch-ups. An old tab that was only left open saves nothing, and says so.

## The code

The code is in site/src, and each file's tests are beside it.

| Where | What it has |
|-|-|
| rules/game.stet, beam.stet, work_list.stet and statics.stet | The game itself, with no vars or views. Start here. |
| rules/moves.stet, journal.stet and playthrough.stet | A player's move, the journal of moves that's saved, and a game kept in step with its journal |
| rules/train_cards.stet, outcomes.stet and outlook.stet | The forecasts: the coming trains, how an order turns out, and when crews, rows and holds will be done |
| rules/promises.stet, list_promises.stet and outlook_promises.stet | What the claims mean by an hour's changes to a beam, the list's rules and a true forecast |
| session.stet, clock.stet and viewing.stet | The game in play, its clock, and the chosen view and beam |
| saves.stet | Saving, loading and following other tabs. rules/shelf.stet says which games are kept. |
| record.stet and address.stet | The record, and the bridge's number in the address |
| picture/ | The SVG. Its spots.stet has the sizes and places of the tags and marks. |
| panels/ | The HTML around the picture |

A game is saved as its moves, and played again on loading. So a change to the rules or the generator changes saved games, and rules/journal.tests pins the endings of some whole games to catch that.

Any method that's added to Game has to leave a closed game alone, and only `advance` may change the clock, the signal, the score or a beam's steel or coats. The prover holds it to that.

The promises, the other spec functions and the slow models below are kept apart from the code that they check, however alike they look, so that one slip can't change both.

- The forces in small frames are compared with answers worked out by hand. Those in generated bridges are compared with rules/least_work.tests, which uses another method on the same ideal truss: when corroded, through whole games, and with beams missing, whether or not the frame can stand. They have to agree to 0.01 kN before rounding.
- Whole games of random play are compared with a model of the work list in rules/foreman.tests, and one of touch-ups in rules/touch_up.tests.

Other tests play on from each forecast and compare, check that painting by load beats painting by looks, fill the browser's storage, and have two tabs make random moves and restarts while they miss some of each other's saves.

A few things are checked as the game runs, and stop it with an error if they're wrong: that an order or an addition to the list names a beam that exists, that a crew is found for an order that's taken, that a new game's beams fit its design, and that the calculated forces are numbers.

The page uses Stet's look, icons, data table, sortable, zoomable, dialog, tabs, toasts, tooltips and shortcuts. The forecast, the crews and the coming trains are short lists in a fixed order, so they don't use the data table. Nor does the work list, whose order is the player's own.
