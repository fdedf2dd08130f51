# The Loft and the Pole

A game about homing pigeons. Each of your birds steers by its own blend of the sun, remembered
landmarks and an inner compass, and learns which to trust. Then the magnetic pole begins to wander,
and your best navigators start flying in spirals.

It's a web page, written in Stet. Stet's pages are experimental, and this one has been tried only in
Chromium.

    stet run --watch    # serves it at http://127.0.0.1:8080 (needs Node 22.15 or later)
    stet test           # the page tests need Chromium
    stet prove

## How to play

There are six seasons, each with four training flights, called tosses, and a race.

1. **Plan a toss.** Click the map or pick a place, choose the weather and the birds, and release
   them. The van has 200 km of petrol a season, and a toss is at least 20 km.
2. **Read the traces.** A trace has the color of the cue that the bird was leaning on most. Click a
   bird or its trace to see where each cue was pointing, and how its trust changed.
3. **Race.** The club picks the place and the weather. Each entrant that's home by dusk wins 3, 2 or
   1 points, by its time.
4. **Breed.** Each winter you can hatch three chicks, in a loft of eight perches. A chick has a
   true compass, but knows no landmarks.

The game is saved in the browser after every move.

## Where the brief was silent

- A bird's compass is set when it hatches. It's off by as much as the field has swung since, and it
  doesn't work at all over Ironstone Moor.
- A bird recognizes a landmark from 15 km, once it has passed within 8 km on an earlier flight that
  ended at home.
- Trust is in shares that add up to 100, so a helpful cue can lose a little to a more helpful one. A
  cue that was silent counts as better than one that was over 35° off.
- Dusk is three hours after the release. After two, a bird drops in at any loft that it passes.
- No bird is lost. A stray carries on at the next release, though it can't win a race, and all are
  sent home in winter.

## The rules, and how they're checked

The rules are in site/src/rules, which has no vars or views. These are proved, for calls that
return:

- **A pigeon steers only by the cues where it is.** At every minute of a journey, it has the sun
  just where the sky shows it, its compass just off the moor, and a landmark just when one that it
  knows is in sight. After the first minute, its heading comes from its last heading, its trust and
  those cues alone, and its trust in a silent cue makes no difference.
- **An overcast sky hides the sun completely,** for every bird and every minute of the flight.
- **It recognizes only landmarks that it has flown past.** After a journey it knows what it knew
  before and, if it got home, just those that it passed within 8 km of. A chick knows none.
- **Every released bird is listed exactly once,** at every minute, as home, still flying or boarding
  elsewhere, under the heading that its journey gives. That includes the strays of earlier days, and
  no bird that stayed at home is listed.
- **It trusts the helpful cues more.** The cue that pointed nearest to home, if it was less than 35°
  off, never loses trust, and gains if a worse one has 6% or more. One that was over 35° off never
  gains.
- A chick's compass is true for the field that it's given at hatching, and a race's medals go to
  just the entrants that got home.

These are only tested:

- The geometry that those rules rest on: distances, bearings, and where broken cloud lies.
- Which way each cue points, how the cues are blended, where a bird lands, and how a cue's average
  error is worked out.
- The rest of the game: the calendar, petrol, scores, pairing and retiring, that a landed flight's
  lessons reach the loft, and saving. One test plays whole games, to check that training and
  breeding each pay.
- All that the page shows. Page tests read back the lists, the figures, the chart and the canvas's
  pixels, and try double clicks, held keys, reloads, two tabs, damaged saves and a phone's screen.

## The code

| In site/src | |
|-|-|
| rules/ | The county, the birds, their flights and the game, as plain functions |
| state/ | The saved game, the plan for the next flight, and the playback of the last |
| paint/ | What's drawn on the map's canvases |
| views/ | The panels, each with its styles and its page tests |

A flight is worked out in full at the release. Only what decides it is saved, so a reload flies the
same flight again. The saved types are recorded in saved/, so run `stet accept` after changing one.

The page uses Stet's look, icons, tabs, dialogs, tooltips, data_table and zoomable. It leaves out
combobox, since a plain select does for two dozen places, and shortcuts, since one button that keeps
the focus moves the game on. It leaves out toasts, since retiring a bird and starting over ask first
and have no Undo, and panes, since the map's shape sets the layout. A bird's three cues and the six
races are short lists in a fixed order, so they aren't data tables.
