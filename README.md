# Rust Never Finishes

A game in a web page, drawn in HTML and SVG. Salt spray eats at a generated steel bridge while trains keep crossing it. You have two crews of painters and one of riveters, and they can't save every beam. Each hour the page works out afresh how the whole frame shares a train's weight, so a thin beam hands its load to others, and the ugliest patch may matter least. Your record is the most trains carried before a bridge had to close.

It's written in Stet, whose pages are experimental, and it has been tried only in Chromium. It needs Node 22.15 or later.

    stet run --watch    # serves it at http://127.0.0.1:8080
    stet test           # runs the tests
    stet prove          # proves the claims
    stet release        # writes the site to site/dist

## How to play

Press **Start**, pick a beam, and send a crew. You can give orders while the clock is paused.

- **Scrape**, **Prime** and **Paint** order one coat. **Whole job** orders all that are left, but its crew stands idle while the primer dries. The line under each button says when the work will be done, or that rain will spoil it.
- **Replace** uses a spare beam and takes five hours. For four of them there's a gap in the bridge.
- **Peak load** colors each beam by how near it is to its limit, and **Live forces** shows the pulls and squeezes that follow a train across.
- The cards under the forecast say whether each coming train can cross. If one is held for 12 hours, the bridge closes.

**How to play**, in the page, has the rest and the keys. There are 9,999 bridges, and an address such as `?bridge=7` gives a friend the same steel, weather and trains. The browser keeps your record, and your games on the last eight bridges. If two tabs play the same bridge, the one that saved last is kept.

## The rules, and what's proved

These are proved of the code in site/src/rules, for every game, in calls that return.

- **A train is held whenever the calculated forces would overload any beam,** and only then. Those forces are always the ones for that train and for the steel that's there now. The calculation itself is only tested.
- **Coats count only in the order of scraping, primer and paint.** A beam gains at most one in an hour, only while it has a crew, and never on top of a wet one. That a crew gets its coat on in the stated time is only tested.
- **Paint stops further loss without restoring steel.** A beam that begins an hour with paint on it ends with just the same steel, unless riveters are replacing it.
- **Only a replacement brings back strength.** Strength is in proportion to steel, and no other beam ever gains any. A replacement that's finished leaves all of a new beam's steel.
- The score goes up by one for each crossing, and in no other way. The bridge closes only on a train that has been held, and then for good.
- No crew is on two beams at once, and the stock of spares is never negative.

The rest is only tested:

- **The forces.** Small frames are compared with answers worked out by hand. On generated, corroded bridges, the forces have to balance at every joint. The first bridge's opening figures were checked against a separate solver, and the page's tests read them back.
- **The generated bridges, trains and weather,** the forecasts, the 12 hours of a hold, and that painting by load beats painting by looks.
- **Saving, the record, and all that the page shows.**

## Where the brief was silent

- Paint wears away under spray, in about three days, and then the beam rusts again. No steel is lost while any paint is left. Otherwise the job could be finished.
- Rain washes off a wet coat. Scraped steel rusts over in 8 hours, and primer in 24. A new beam needs all three coats.
- A coat that's out of order can't be ordered, so no work is wasted on it.
- Trains get heavier and gales more frequent, so every bridge closes in the end.
- The bridge is a flat, pin-jointed truss. A beam has the same limit pulled or squeezed, with no buckling, and forces are rounded to the nearest kilonewton. The sag in the picture is exaggerated.

## The code

- site/src/rules has the game, with no vars or views. Start with game.stet, beam.stet and statics.stet.
- site/src/session.stet has the game in play and its clock.
- site/src/picture draws the SVG, and site/src/panels has the HTML around it.

A game is saved as its orders, and played again on loading. So a change to the rules or the generator changes saved games, and one whose orders no longer fit starts afresh.

The page uses Stet's look, icons, data table, zoomable, dialog, tabs, toasts, tooltips and shortcuts. The forecast, the crews and the coming trains are short lists in a fixed order, so they don't use the data table.
