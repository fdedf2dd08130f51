# Reviews

## 2027-01-09, at 1cd233f: no bug found

### What was tried

- **The rules.** 1,500 random games were played to the end and read back from a save. The loft's
  points matched its birds' and their cards' medals, each card showed the trust that was learned that
  day, and no bird ended a day still flying within 15 km of a loft.
- **The built page, in Chromium.** A whole game by mouse, with reloads, checking the petrol at each
  toss. Sixty logged flights at 1,366 and 360 pixels wide, where the log's counts matched the roll
  call and no names touched. Each card in a game with eight retired birds, in dark mode.
- **Doing things twice.** A held Enter on Hatch, Retire and New loft. Double clicks on the map at
  each zoom. Double taps on a dialog's buttons, and on a bird's ×, with a move's button under the
  second tap. None made a second move within half a second.
- **Saved work.** Two tabs flying the same toss, a season begun in one while the other asked about
  retiring, a full store, and a save that was cut short and then put back from another tab. The page
  warned when it couldn't save or read, and lost nothing without saying so.

No other browser, and no real phone, was tried.

### For the owner to decide

Each was seen on the page, in a game that takes every default move.

1. **A bird can end its day "Still flying, 15 km out".** In seed 198's Scarth Pass race, Tansy is
   15.1 km out at dusk, so she rightly wins nothing. But the roll call rounds that to "15 km out", and
   the help says that a bird within 15 km is home. To a player, it looks like the near miss that the
   dusk rule was meant to end. It came up 23 times in seeds 0 to 1,999. Should it read otherwise?
2. **One move in a tab from before the dusk rule changes the log for good.** In seed 23's Saltby Sands
   race, Marigold finds the roof and takes bronze. Press "On to the winter" in a tab that runs
   d31d640, and go back to today's page. The log now says 0 home and 6 still flying, while the race's
   record still says 1 of 6 home and 1 point. There's no warning. It takes a tab that was left open
   over an update, or a rollback. Is that worth guarding against?
3. **A flight that's in the air in an older save can still leave a bird out near a loft.** Save seed
   2's season 4, toss 3 before the dusk rule, with the birds in the air, and land it today. Needle is
   "Still flying, 11 km out". README.md says that this is meant, and it can happen to just one flight
   in a game, but it's an exception to the ticket's first "must hold".

## 2027-01-09, at 7b0c29c: one small bug

This review looked where the one above didn't. Its three questions are still open.

### The bug

**A click on a bird that's "off the map" does nothing.**

- **Input.** In seed 2, take every default move to the end of the Saltby Sands race. Needle is being
  followed, and Tansy is drawn at the map's bottom edge, under "Tansy, off the map". Click her.
- **The right answer.** The page follows Tansy, and the map draws back to hold her trace. README.md
  says "Click a bird or its trace to see where each cue was pointing", and that the map draws back if
  that bird leaves the county. A click on Marigold, who's drawn inside the county, does follow her.
- **What it did.** Nothing. The report still reads "What Needle's cues said", and the map doesn't move.
  A tap on Parson, at 390 pixels wide, does nothing either.

Over that game's last three seasons, all 10 clicks on a bird at the edge did nothing, and three more
such birds were under the zoom buttons. In season 6's second toss, Tansy and Parson have no trace in
view, so nothing on the map follows them. Their buttons in the roll call do work, and no data is lost.

### What was tried

All of it was on the built page, in Chromium. No other browser, and no real phone, was tried.

- **Saves that older builds really made.** A whole game, with breeding and retiring, was played in each
  of 1d0d5e9, 69ccdb5, 032557c and d31d640. All 380 saves opened today with the same points. The 120
  that had just landed had the same roll call, and the same trust in the followed bird's report.
- **A page that's gone stale.** Over some 1,800 random presses, the page's fields, names and canvases,
  and its words outside winter, were compared with a fresh tab's 223 times, and agreed. The log and an
  open card grew with each of 30 landings. A tab that was frozen, or left and brought back with Back,
  caught up with another tab's moves.
- **The pointer and the keyboard.** Clicks on the map that slip by 1 to 30 pixels, scrolling by touch
  over the map, double presses on the main button as the panel moves under them, sorting the book by
  each column, and where the focus goes in winter.
- **Screens.** Seven sizes from 320 by 256 to 2,560 by 1,440, including phones on their side, and
  forced colors. With the processor slowed six times, the last race's moves took up to half a second.

### For the owner to decide

4. **Dragging Direction can shorten the toss.** On the first toss, put the pin on Gannet Light, 91 km
   out, and drag Direction round through south to east. The pin ends 68 km out, though the map reaches
   96 km that way. It stops at the map's edge as it passes south, as is meant, and doesn't go back out.
   The panel does show the new distance. Should a drag keep the distance that it began with?
5. **With forced colors, as in Windows' high contrast, much of the winter panel is missing.** The pips,
   the trust bars and the colors in the map's key aren't drawn, and nothing shows which hen and cock
   are picked. Nothing promises this mode. Should it be supported?
