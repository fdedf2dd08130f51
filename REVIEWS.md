# Reviews

## 2027-01-09, at 1cd233f: no bug found

### What was tried

- **The rules.** 1,500 random games were played to the end and read back from a save. The loft's
  points matched its birds' and their cards' medals, each card showed the trust that was learned that
  day, and no bird ended a day still flying within 15 km of a loft.
- **The built page, in Chromium.** A whole game by mouse, with reloads, checking the petrol at each
  toss. Sixty logged flights at 1,366 and 360 pixels wide, where the log's counts matched the roll
  call and no names touched. Each card in a game with eight retired birds, in dark mode.
- **Doing things twice.** A held Enter on Hatch, Retire and New loft. Double clicks on the map at
  each zoom. Double taps on a dialog's buttons, and on a bird's ×, with a move's button under the
  second tap. None made a second move within half a second.
- **Saved work.** Two tabs flying the same toss, a season begun in one while the other asked about
  retiring, a full store, and a save that was cut short and then put back from another tab. The page
  warned when it couldn't save or read, and lost nothing without saying so.

No other browser, and no real phone, was tried.

### For the owner to decide

Each was seen on the page, in a game that takes every default move.

1. **A bird can end its day "Still flying, 15 km out".** In seed 198's Scarth Pass race, Tansy is
   15.1 km out at dusk, so she rightly wins nothing. But the roll call rounds that to "15 km out", and
   the help says that a bird within 15 km is home. To a player, it looks like the near miss that the
   dusk rule was meant to end. It came up 23 times in seeds 0 to 1,999. Should it read otherwise?
2. **One move in a tab from before the dusk rule changes the log for good.** In seed 23's Saltby Sands
   race, Marigold finds the roof and takes bronze. Press "On to the winter" in a tab that runs
   d31d640, and go back to today's page. The log now says 0 home and 6 still flying, while the race's
   record still says 1 of 6 home and 1 point. There's no warning. It takes a tab that was left open
   over an update, or a rollback. Is that worth guarding against?
3. **A flight that's in the air in an older save can still leave a bird out near a loft.** Save seed
   2's season 4, toss 3 before the dusk rule, with the birds in the air, and land it today. Needle is
   "Still flying, 11 km out". README.md says that this is meant, and it can happen to just one flight
   in a game, but it's an exception to the ticket's first "must hold".
