# Rust Never Finishes

A game in a web page, drawn in HTML and SVG. Salt spray eats at a generated steel bridge while trains keep crossing it. You have two crews of painters and one of riveters, and they can't save every beam. Each hour the page works out afresh how the whole frame shares a train's weight, so a thin beam hands its load to others, and the ugliest patch may matter least. Your record is the most trains carried before a bridge had to close.

It's written in Stet, whose pages are experimental, and it has been tried only in Chromium. It needs Node 22.15 or later.

    stet run --watch    # serves it at http://127.0.0.1:8080
    stet test           # runs the tests, and needs Chromium
    stet prove          # proves the claims
    stet release        # writes the site to site/dist

## How to play

Press **Start**, pick a beam, and add it to the work list or send a crew. You can do either while the clock is paused.

- **Add to list** leaves a beam's coats to the painters, who fit them around the showers.
- **Scrape**, **Prime** and **Paint** order one coat. **Whole job** orders all that are left, but its crew stands idle while the primer dries. The line under each button says when the work will be done, or that rain will spoil it or the bridge will close first.
- **Touch up** takes Whole job's place on a beam with dry paint, and freshens it before it wears through.
- **Replace** uses a spare beam and takes five hours. For four of them there's a gap in the bridge.
- **Peak load** colors each beam by how near it is to its limit, and **Live forces** shows the pulls and squeezes that follow a train across.
- The cards under the forecast say whether each coming train can cross. If one is held for 12 hours, the bridge closes.

While a train is held, the line under Replace gives the first of these that applies, supposing no more orders or changes to the list:

1. The train gets across before the bridge closes: "In by 21:00. The train can cross at 21:00". That may be before or after the beam is in. If another train would be held by the time that it's in, the line adds "A later train will have to wait". Either way it's green, and Replace is highlighted in place of Add to list.
2. The bridge closes by the time that the beam would be in: "The bridge would still close at 04:00".
3. Otherwise it warns "In by 21:00, but the train would still overload Deck 8", naming the beam that the train's card would at that hour.

The notice on a closed bridge speaks only of the closing hour. It names the beam on the held train's card, and says how much steel that had left, or that the riveters had it out. If they had another beam out, it names that too.

**How to play**, in the page, has the rest and the keys. Each shortcut acts once for a press, however long it's held. There are 9,999 bridges, and an address such as `?bridge=7` gives a friend the same steel, weather and trains. The browser keeps your record, and your games on the last eight bridges that you've played. If a bridge is open in two tabs, each keeps up with what you play in the other, and follows a restart there.

## The work list

The list holds 12 beams, in any state, and a new one goes last. A beam leaves when wet paint on it dries, whoever put it on. So one with dry paint waits for that to wear through, and one that's being replaced waits for its new steel.

A free painting crew takes one coat from the list at once, and Morag's chooses before Tam's. They pass over a beam that has a crew or no steel, and take the first of these that there is, on the highest beam that needs it:

1. Priming, if there's no shower in this hour or the next three.
2. Painting, if there's none in this hour or the next two.
3. Scraping, in any weather.

Orders by hand come first. A crew on list work leaves its beam if an order is for that beam, or needs painters when none are free, and then it's the crew that's lower on the list. It also leaves if its beam is removed. It loses any half-done scraping, and is free. It has no Recall, and moving a row interrupts nobody.

Each row says when its paint will be dry, or "Not before the bridge closes", or "Rusted through" if it has no steel and no riveters. Every forecast counts what the list will do, supposing no more orders or changes to it, but the line under a button and a crew's "free at" speak of just the one job. "Pause when a crew finishes" doesn't pause for a crew that goes straight on to list work, and "Find the hardest-worked rust" skips listed beams.

The picture marks each listed beam with its row. Where their text would be under 11 pixels high, as in a window less than about 1,410 wide, the marks and tags are drawn larger, and the tags that fit are shown, from the highest load down. Zooming in brings back the rest.

The list is saved with the game, and starting afresh empties it. Once the bridge has closed, it's neither shown nor changed.

## Touching up

**Touch up** (key T) is an order by hand for a beam with dry paint, however much is left. It takes a painting crew three hours of work, and then the beam has 100% of its paint, with no drying time. Work stops in a shower and goes on afterwards, and Recall loses the hours worked. Painters never take a touch-up from the work list, and a listed beam that's touched up stays listed.

Until the job is done, the paint wears as usual. **If it wears through first, the beam rusts and the crew leaves,** since paint never goes on rust. The line under the button warns of that, and a notice says when it has happened. Paint that's there at the start of the last hour of work is enough.

The table of beams says how much dry paint is left, as in "Paint 32%". Sorting it by Surface puts painted beams in order of that figure.

## The rules, and what's proved

The rules below are proved for every game. The proofs cover the code in site/src/rules, and not the page around it. They also don't show that the code always finishes, or that it never stops with an error. Their other gaps are listed after them.

**Trains**

- **A train is held whenever the calculated forces would overload any beam,** and only then. The forces are always for that train, and for the steel that's there now. Each is the greatest pull or squeeze at any step of the train's crossing.
- **The bridge closes when a train has waited 12 hours and still can't cross,** no sooner and no later. After that, nothing in the game can change.
- **On a closed bridge, the first card has the train that was held, and a beam that it would overload** at the closing. That the closing notice names those two is only tested.
- **The score goes up by one for each crossing,** and in no other way. A crossing takes an hour, and the next train is due two hours after it.

**Paint and steel**

- **Coats count only in the order of scraping, primer and paint.** Each needs a crew that's been given that work, and none goes on top of a wet one. Scraping takes two hours, in any weather. Primer and paint each take an hour without rain. Primer is then wet for three hours, and paint for two.
- **Paint stops further loss without restoring steel.** Unless it's being replaced, a beam with paint on it keeps just the steel that it has. A rusty beam loses steel at the spray's full rate, a new or scraped one at half of that, and a primed one at a quarter.
- **Rain spoils only a wet coat.** Wet primer goes back to rust, and wet paint to freshly dried primer. Unless the beam is replaced, scraped steel lasts 8 hours, dry primer 24, and dry paint until the spray has worn through it.
- **A touch-up renews dry paint, and does nothing else.** It's only ever ordered by hand, and each order needs three hours of work without rain. Meanwhile the paint wears as usual. If it lasts into the third of those hours, the beam ends with 100% of its paint, already dry.
- **Only a finished replacement brings back strength,** which is in proportion to steel. The riveters cut the beam out after one hour, and can't be recalled after that. Four hours later it's as strong as new.
- **A replacement uses one spare,** which comes back if the riveters are recalled. There are two at first, and one more for every eighth train. There's no other way to get one.

**Orders and the work list**

- **A crew on list work never causes an order to be refused.** An order is refused just when the bridge is closed, the beam already has an order, this one doesn't suit its surface, every crew of that trade has an order, or it needs a spare and there's none.
- **A refused order changes nothing,** and one that's taken disturbs no other order. No crew is on two beams at once.
- **Painters stay until their job has no work left,** unless something that you do calls them away.
- **Giving an order or changing the list has no instant effect** on the clock, a train, the score, or any beam's steel or coats.
- **Rain never spoils a coat that was taken from the list.** Painters take priming or painting only when it has time to dry.
- **No painters are free while the list has a coat that they may take,** so long as the bridge is open. They take one coat at a time, and only on a listed beam.
- **The list holds at most 12 beams,** each once, and a new one goes last. A beam leaves when it's removed or wet paint on it dries, and at no other time. Adding or moving a row interrupts nobody, and removing one interrupts only list work on that beam.

**Forecasts, figures and saves**

- **Two forecasts come true,** if you give that order and no other, and leave the list alone. If the line under Replace says "The train can cross at 21:00", it crosses then. If the line under Touch up says "Touched up by 09:00", the bridge is open then, and the beam has 100% of its paint.
- **No beam is said to hand over a negative load,** or to take up its own.
- **A save never replaces a game that has an hour or an order that the saving tab hasn't seen,** unless that game can't be played. Such a save is refused, and changes nothing. That a tab which is up to date is never refused is only tested.
- **A save that isn't refused keeps its game, and the games on the last seven other bridges.** A bridge that's only been looked at pushes none of them out, and the search for a new bridge never picks one that has a saved game.

### What's only tested

- **Calculating the forces.** That includes which steps of a crossing are checked, how much load a thin beam hands over, and to which beams. Small frames are compared with answers worked out by hand. Generated bridges are compared with a slow model that uses another method and none of the solver's code (least_work.tests): when corroded, through whole games, and with beams missing, whether or not the frame can stand. They have to agree to 0.01 kN before rounding. Both take the bridge to be the same ideal truss.
- **Who does what on the work list:** which crew takes which coat, what an order or a recall does to crews on list work, and that the other rows keep their order when one is moved or leaves. Whole games of random play are compared with a slow model (foreman.tests).
- **The rest of the forecasts,** such as the train cards on an open bridge, the rows of the list and all the warnings. Even for the two above, it's only tested that the line under a button is worked out for that button's order. The tests play on and compare.
- **Storing and loading a game,** the record, finding a new bridge, saves that can't be read, a browser whose storage is full, and two tabs at once. That includes following a restart, and telling the rule for saves what a tab has seen. Two tabs make random moves and restarts, and miss some of each other's saves (saves.tests).
- **That a game with no touch-up plays as it did before touch-ups were added.** Some whole games are compared with how they used to end (journal.tests).
- **The generated bridges, trains and weather,** and that painting by load beats painting by looks.
- **All that the page shows,** including its load percentages and the words of the closing notice, and that each button and key gives the right order.

A few things are checked as the game runs, and stop it with an error if they're wrong: that an order or an addition to the list names a beam that exists, that a crew is found for an order that's taken, that a new game's beams fit its design, and that the calculated forces are numbers.

## Where the brief was silent

- Paint wears away under spray, in about three days at the deck and longer above it, and then the beam rusts again. No steel is lost while any paint is left. Otherwise the job could be finished.
- A hold may last 12 hours. Only the forces hold a train, so it may cross a gap in the deck.
- Rain washes off a wet coat, and washed-off primer leaves rust. Scraped steel rusts over in 8 hours, and primer in 24. A new beam needs all three coats.
- A coat that's out of order can't be ordered. But painters take an order on a beam that has rusted through, though it can do no good. Such a beam is "Missing" in the table, with no figure for any paint on it.
- Paint that would dry just as the bridge closes is "Not before the bridge closes", and no crew takes list work in that hour. A crew finishes its coat from the list even if the beam rusts through meanwhile.
- Trains get heavier and gales more frequent, so every bridge closes in the end.
- The bridge is a flat, pin-jointed truss. A beam has the same limit pulled or squeezed, with no buckling. The sag in the picture is exaggerated.
- Forces are rounded to the nearest kilonewton, and an exact half goes down. A load that's handed over or taken up is the difference between two such figures: what a beam must bear now, and what it would if the picked beam were new.
- A missing beam must bear nothing if the frame can stand without it, and otherwise the force that would keep the frame from falling. **If several missing beams could share that, they share it as if they were all of one size.**

## Limits of saved games

- There's no list of saved games, so only a bridge's number leads back to one. A ninth game drops the oldest without asking, even if it's open.
- A tab never forces a save that the browser's storage refused. If another tab has saved since, it shows a notice and saves nothing more until it's reloaded, which loses its unsaved play.
- A tab that the browser has put to sleep can miss another's saves. It catches up by its next save at the latest, and the order, hour or restart that it was saving is dropped.
- A restart with nothing played yet is saved only until another bridge is. A tab that sleeps through both keeps the old game, until the new one is played.
- A saved recall that doesn't fit is skipped. A game with any other order or change to the list that doesn't fit can't be played, and starts afresh.
- So long as the saved text is still a list, each good game in it loads and is kept, and only one that can't be read starts afresh. If it isn't a list, as when it's cut short, they all do.
- The page says "A saved game couldn't be read." if, as it opens, it can't read the text or any game in it, or can't play this bridge's game. The notice stays until it's dismissed, and doesn't stop play. Nothing is said of another bridge's unplayable game until that bridge is opened.
- What can't be read is dropped at the next save. A game that can't be played is dropped at its own bridge's next save, and until then it counts as one of the eight.
- A page from before the work list reads changes to the list as recalls, and drops them when it saves. So reload any tab that has been open since then.
- A page from before touch-ups can't read any of the saved games once one has a touch-up. If it then saves, it replaces them all, and the browser keeps their text under "games.unread". So reload those tabs too.

## The code

- site/src/rules has the game, with no vars or views. Start with game.stet, beam.stet, work_list.stet and statics.stet. For the claims, promises.stet says what an hour may do to a beam, and list_promises.stet what the list may do. Any method that's added to Game later also has to leave a closed game alone, and only `advance` may change the clock, the signal, the score or a beam's steel or coats.
- site/src/session.stet has the game in play and its clock.
- site/src/picture draws the SVG, and site/src/panels has the HTML around it.

A game is saved as its orders and changes to the list, and played again on loading. So a change to the rules or the generator changes saved games.

The page uses Stet's look, icons, data table, sortable, zoomable, dialog, tabs, toasts, tooltips and shortcuts. The forecast, the crews and the coming trains are short lists in a fixed order, so they don't use the data table. Nor does the work list, whose order is the player's own.
