# Reviews

## 2027-01-08, at d313b42

One small bug was found, in keeping two tabs in step. None was found in the rules, the forces or the forecasts.

### Bug: a second tab misses a restart, and can then erase the new game

**Input,** in Chromium:

1. Open `?bridge=1892` in two tabs.
2. In the first, press F, L, F, L, and run the clock until the bridge closes, on day 5 at 04:00. Both tabs say "Bridge closed".
3. In the first, press Try it again, and F, L, F, L as before. Play to day 2, 06:00, with 8 trains carried, and close that tab.
4. Look at the second tab, and press its Try it again.

**The right answer:** the second tab shows the new game at day 2, 06:00, and so has no Try it again. README.md says "If a bridge is open in two tabs, each keeps up with what you play in the other."

**What it did:** the second tab still said "Bridge closed", with 27 trains, on day 5. Its Try it again erased the saved game without asking, and a reload gave day 1, 06:00. It also happens if neither game has any orders. The second tab did catch up when the new game's orders differed from the old one's.

### For the owner to decide

README.md names each of these gaps. Each was tried, and could cost a player something.

- **Going back to a release from before touch-ups loses every saved game.** With games on bridges 5 and 6, and a touch-up on 1892, the old page showed bridge 5 as new. One order there dropped all three games with no notice, and the present page didn't bring them back. Going back to before the work list turned another bridge's addition to the list into a recall. An old tab that was only left open did less harm than README.md says: it saved nothing, and said so.
- **A saved game that can't be read starts afresh with no notice.** That was so for saved text that was cut short, and for a game with an order that doesn't fit.
- **A touch-up is lost if the paint wears through first.** On bridge 1892 at day 1, 17:00, Deck 4 has 3%, and its touch-up ends in rust at 19:00. The line under the button warns of it, but the roster says just "free at 19:00". The ticket doesn't cover this.

An earlier ticket chose to keep these three:

- A ninth game drops the oldest without asking. Adding a beam to the list and removing it again is enough to count as a game.
- If storage was full, and another tab saves once there's room, the first tab saves nothing more. It says so, and a reload loses its play.
- Painters take an order on a beam that has rusted through, and the line under Whole job promises "Dry by 03:00" as if it would help.

### What was tried, and held

- **Sixteen whole games in Chromium,** of 158 to 308 hours, with random orders, touch-ups, recalls and changes to the list. The lines under the orders given, the cards, the rows, "free at" and the hold notice were compared with what the page later showed. So were the proved rules on steel, the score and the closing. Each game ended the same after a reload.
- **The forces in 780 states from 60 games,** 128 of them with gaps, against a separately written stiffness solver that also stopped the train between the game's steps. All were right to the nearest kilonewton. Five frames that couldn't stand were left out.
- **The first day of all 9,999 bridges,** with no panic and no train held. In 60 games with the list kept full, no scraped or primed beam on it rusted over.
- **The browser:** Back to a cached page after playing on elsewhere, full storage, odd bridge numbers, keys behind a dialog or after a button is disabled, a double click on Remove, a new bridge from the table's last page, and a phone's width.
