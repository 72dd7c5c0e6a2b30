# Reviews

## 2027-01-08, at d313b42

One small bug was found, in keeping two tabs in step. None was found in the rules, the forces or the forecasts.

### Bug: a second tab misses a restart, and can then erase the new game

**Input,** in Chromium:

1. Open `?bridge=1892` in two tabs.
2. In the first, press F, L, F, L, and run the clock until the bridge closes, on day 5 at 04:00. Both tabs say "Bridge closed".
3. In the first, press Try it again, and F, L, F, L as before. Play to day 2, 06:00, with 8 trains carried, and close that tab.
4. Look at the second tab, and press its Try it again.

**The right answer:** the second tab shows the new game at day 2, 06:00, and so has no Try it again. README.md says "If a bridge is open in two tabs, each keeps up with what you play in the other."

**What it did:** the second tab still said "Bridge closed", with 27 trains, on day 5. Its Try it again erased the saved game without asking, and a reload gave day 1, 06:00. It also happens if neither game has any orders. The second tab did catch up when the new game's orders differed from the old one's.

### For the owner to decide

README.md names each of these gaps. Each was tried, and could cost a player something.

- **Going back to a release from before touch-ups loses every saved game.** With games on bridges 5 and 6, and a touch-up on 1892, the old page showed bridge 5 as new. One order there dropped all three games with no notice, and the present page didn't bring them back. Going back to before the work list turned another bridge's addition to the list into a recall. An old tab that was only left open did less harm than README.md says: it saved nothing, and said so.
- **A saved game that can't be read starts afresh with no notice.** That was so for saved text that was cut short, and for a game with an order that doesn't fit.
- **A touch-up is lost if the paint wears through first.** On bridge 1892 at day 1, 17:00, Deck 4 has 3%, and its touch-up ends in rust at 19:00. The line under the button warns of it, but the roster says just "free at 19:00". The ticket doesn't cover this.

An earlier ticket chose to keep these three:

- A ninth game drops the oldest without asking. Adding a beam to the list and removing it again is enough to count as a game.
- If storage was full, and another tab saves once there's room, the first tab saves nothing more. It says so, and a reload loses its play.
- Painters take an order on a beam that has rusted through, and the line under Whole job promises "Dry by 03:00" as if it would help.

### What was tried, and held

- **Sixteen whole games in Chromium,** of 158 to 308 hours, with random orders, touch-ups, recalls and changes to the list. The lines under the orders given, the cards, the rows, "free at" and the hold notice were compared with what the page later showed. So were the proved rules on steel, the score and the closing. Each game ended the same after a reload.
- **The forces in 780 states from 60 games,** 128 of them with gaps, against a separately written stiffness solver that also stopped the train between the game's steps. All were right to the nearest kilonewton. Five frames that couldn't stand were left out.
- **The first day of all 9,999 bridges,** with no panic and no train held. In 60 games with the list kept full, no scraped or primed beam on it rusted over.
- **The browser:** Back to a cached page after playing on elsewhere, full storage, odd bridge numbers, keys behind a dialog or after a button is disabled, a double click on Remove, a new bridge from the table's last page, and a phone's width.

## 2027-01-08, a second review, at d31aa26

This one looked where the first didn't. It found two small bugs, and neither loses a game or changes a score. The code hasn't changed since the first review, so that one's bug and questions are still open.

### Bug: the closing notice can blame a beam that never held the train

**Input,** in Chromium:

1. Open `?bridge=1892`, give no orders, and pause at day 5, 03:00. The coal train has been held for 11 hours, and the notice says "It would overload Brace 6a, Brace 6b". It has named no other beam in that time. Deck 4's peak load is 68%.
2. Order Replace on Deck 1, and run the last hour.

**The right answer:** the notice says that the train waited for Brace 6a, as it does without that order, or else it doesn't say that one beam caused the whole wait. It's the game's only account of why the player lost.

**What it did:** it said "a train of 532 tonnes waited 12 hours for Deck 4, which had 64% of its steel left". Deck 4 was overloaded only from the moment of closing. With Replace on Top 9 instead, it blamed Post 6.

In 17 of 1,500 games of random play, the beam that the notice would name was overloaded in none of the 12 hours. With no orders at all, it was overloaded for only some of them on 69 of the first 2,000 bridges.

### Bug: holding P down starts and stops the clock over and over

**Input,** in Chromium: press P, and hold it until the key repeats.

**The right answer:** one press starts or pauses the clock once, as one press of L adds or removes a beam once.

**What it did:** every repeat switched the clock, so whether it ended up paused depended on when the key was let go.

### For the owner to decide

- **The picture's tags are smallest on a tablet held sideways.** Their text is 11 pixels high in a window that's 390 or 991 pixels wide, but 6.5 at 992, 6.9 at 1,024 and 8.5 at 1,180. The work list's ticket asked for readable tags only on a phone, and zooming in still works.

### What was tried, and held

- **Long games.** A bot played 200 games to their closing with no panic. The longest had 515 hours and 155 trains, and gave that score in Chromium too. At hour 480 it loaded in 0.4 seconds, and a second tab kept up with it at 3×.
- **Earlier versions.** With no orders, all 9,999 bridges close at the same hour and with the same score as at d51be1e, f524526 and 67ac3ee.
- **Storage.** None of 851 changes to one window's list was lost while a second window ran another bridge at 3×, whether two games were saved or eight. A game outlasted quitting the browser. With storage blocked, the game ran and said that it couldn't save.
- **The figures.** In three states of the longest game, every column of the table was sorted both ways, and each row agreed with its beam's panel. Live forces had a bowstring's deck pulled and its top squeezed. Of 53,752 beams, only 3 would read "handing no load" while carrying 10 kN or more less than a new one, and the most was 15 kN.
- **The controls:** double clicks on 12 of them at two widths, picking a beam by mouse and by touch while zoomed in, moving a row by the keys, dragging one while others left the list, New bridge with a row lifted, the shortcuts with Ctrl, Alt, Meta or Caps Lock, typing in "Rows per page", and a window 320 pixels wide.
