# The Loft and the Pole

A game about homing pigeons. Each of your birds steers by its own blend of the sun, remembered
landmarks and an inner compass, and learns which to trust. Then the magnetic pole begins to wander,
and your best navigators start flying in spirals.

It's a web page, written in Stet. Stet's pages are experimental, and this one has been tried only in
Chromium.

    stet run --watch    # serves it at http://127.0.0.1:8080 (needs Node 22.15 or later)
    stet test           # the page tests need Chromium
    stet test --scripts # also checks forced colors
    stet prove

## How to play

There are six seasons, each with four training flights, called tosses, and a race.

1. **Plan a toss.** Click the map, pick a place, or set a direction and a distance. Choose the
   weather and the birds, and release them. The van has 200 km of petrol a season, and a toss is at
   least 20 km.
2. **Read the traces.** A trace has the color of the cue that the bird was leaning on most. Click a
   bird or its trace to see where each cue was pointing, and how its trust changed. If that bird
   leaves the county, the map draws back to hold its trace so far. Any other bird that's off the map
   is held at its edge, clear of the zoom buttons, and can be clicked there.
3. **Race.** The club picks the place and the weather. Each entrant that's home by dusk wins 3, 2 or
   1 points, by its time.
4. **Breed.** Each winter you can hatch three chicks, in a loft of eight perches. A chick has a
   true compass, but knows no landmarks. Five marks show how each grown bird's last season went.
5. **Look back.** The flight log has every flight that has landed. Choose one to see it as it was
   flown, unless birds are in the air. While you're planning a toss, a past toss that had a basket
   offers "Plan this again". Choose a bird in the loft book for its form card, which has a line for
   each of its flights, a chart of its trust and its record in each weather.

At dusk, a bird that's still in the air looks for a roof. It's home if your loft is within 15 km, or
else boarding if a neighbor's is, and otherwise still flying. Exactly 15 km counts, in any weather,
and only where it is at dusk matters. One that comes down in this way is like any other that's home
or boarding. Its time is 180 minutes, and it learns from those minutes alone. Once its day is over, a
bird that's over 15 km out, and would be rounded to 15, is shown in tenths, rounded up.

Retired birds stay in the book, with their points and cards. The pride of the loft is the top scorer,
retired or not, and the elder on a tie.

The game and its log are saved in the browser after every move, and so is the plan for the next
flight.

## Where the brief was silent

- A bird's compass is set when it hatches. It's off by as much as the field has swung since, and it
  doesn't work at all over Ironstone Moor.
- A bird recognizes a landmark from 15 km, once it has passed within 8 km on an earlier flight that
  ended at home.
- Trust is in shares that add up to 100, so a helpful cue may lose some to a better one. What a
  misleading cue loses goes to the cues that helped, and to a silent one only if none did. A bird
  that all three cues misled learns nothing.
- Dusk is three hours after the release. After two, a bird drops in at any loft that it passes.
- The trace of a bird that finds a roof at dusk runs on from where it was then, in the color of its
  last minute. That stretch isn't drawn before dusk, and teaches it no landmark.
- A flight keeps the dusk rule that it was released under. So in a game that was saved before birds
  looked for a roof, the logged flights end as they did, and so does one that was in the air. The
  rule begins with the next release.
- No bird is lost. A stray carries on at the next release, though it can't win a race, and all are
  sent home in winter.
- The pin and the basket last through a season's tosses, and are reset for the race.
- Turning Direction keeps the distance that was last chosen, by the map, a named place, Distance or
  "Plan this again". The pin stops at the map's edge, and goes back out where there's room. Back at
  the direction that it began from, it's just where it was. The panel, the release and the petrol go
  by where the pin really is, and the longer distance is forgotten at a reload.
- On the buttons that make a move, two taps within half a second count as one.
- A double click or tap that zooms the map leaves the pin where it was.
- A save that's been edited is believed, unless it would blank the page or has a place over 5,000 km
  from the loft, even in its log. That's checked as it's read, so a bird that was edited to just
  under 5,000 km and then flies further costs the game at the next reload. Real play keeps within
  about 1,000 km.
- Until a flight's end has been shown, nothing on the page gives it away. The slider and the chart
  span 180 minutes, and the chart's height fits the errors so far. A drag past the end lands the
  flight, and the slider shrinks to its length when it's let go.
- A click on a bird comes before a trace that passes under it. Where birds overlap, the nearest wins,
  and on a tie, the one that's drawn on top. A click that just misses goes to a trace that's near, or
  else to the bird.
- A bird that's held at the edge goes just above the zoom buttons if they'd cover it. One that's on
  the map is drawn where it really is, even as it passes under them.
- The player's own zoom is kept as the map draws back, and works on top of it.
- The map's names are in type of at least 10 pixels, and touch neither each other, the scale bar nor
  the zoom buttons. One with no room is left out, and places give way to birds. The loft, the race
  point and the followed bird are never left out, and that bird is named at the frame's edge if the
  player has zoomed in elsewhere. The race point isn't marked during a toss, and its name is written
  over the traces.
- In forced colors, such as Windows' high contrast, the map, the cues and the medals keep their own
  colors. The followed bird, the picked pair and today take the system's highlight. An empty pip is
  a speck, and an error or a loss that would be red is bold, with a wavy line under it.
- "Plan this again" is beside the name of the past flight, once that's been opened. It takes every
  bird that wasn't in that day's basket out of today's, and that lasts like any other basket.
- A card can be read while birds are in the air, though its lines don't open until they're down.
- Of two birds that hatched in the same winter, or two founders, the elder was ringed first.
- A game that was saved before there was a log has only its last flight, and the log says so if there
  were earlier ones. In winter those are marked "not kept", since "not flown" might be untrue. Birds
  that it had already retired are gone.
- A logged flight shows the trust that each bird really had afterward, even if it landed under an
  earlier rule.

## The rules, and how they're checked

The rules are in site/src/rules, which has no vars or views.

### Proved

- **A pigeon steers only by the cues where it is.** At every minute, it has the sun unless cloud
  hides it, its compass unless it's over the moor, and a landmark just when one that it knows is
  within 15 km. It sets off from the release point, or from where it spent the night, facing a random
  way. Only those cues and its trust in them turn it, so its trust in a silent cue makes no
  difference.
- **An overcast sky hides the sun completely,** for every bird and every minute of the flight. A
  toss is flown in the weather of its plan, and a race in the club's.
- **It recognizes only landmarks that it has flown past,** all through a game. Founders and chicks
  know none. A flight teaches a bird just those that it was within 8 km of at the start of some
  minute, and only if it got home. No other move teaches it one, and none makes it forget one.
- **Every released bird is listed exactly once,** at every minute, as home, still flying or boarding
  elsewhere. That includes the strays of earlier days, and no bird that stayed at home is listed.
  Before dusk, a bird comes down just when it's within 4 km of your loft, or, after two hours, within
  8 km of any loft. Once the flight has landed, the game has each bird where the last roll call put
  it.
- **No bird that you release ends its day still flying within 15 km of a loft,** stray or not. One
  that's still in the air at dusk is home just if your loft is that near, and boards only at a loft
  that is. Until dusk, it flies just as it would have without this rule. The rule doesn't cover a
  flight that was released before there was one, even if its birds are still in the air.
- **A bird trusts the helpful cues more.** A cue helped if it pointed less than 35° from home on
  average, and misled if it was more than 35° off. Working out those averages, and just how many
  points move, is only tested.
  - The cue that helped most never loses trust, and gains if a worse one has 6% or more.
  - Any other that helped loses at most six points for each cue that did better.
  - One that misled never gains. It loses if it has 6% or more, unless all three misled.
  - A silent cue gains only if another misled and none helped.
  - A bird keeps what it learned, and nothing but its own flights changes its trust.
- **The pole turns only the compass.** A bird's compass is true on the day that it joins the loft,
  and is never reset. Each flight is flown in that day's field. That the compass is then off by as
  much as the pole has swung is only tested.
- **Breeding.** A grown hen and cock have a chick just when it's winter, fewer than three have
  hatched and one of the eight perches is free. Each of its senses is as keen as one parent's, or
  one better, and its trust is halfway between theirs. No bird joins in any other way. One leaves
  only by being retired, in winter, and the last grown hen or cock can't be. Strays are sent home
  after each season.
- **The calendar and the score.** There are six seasons, each of four tosses and a race, and no move
  skips a day or brings one back. A race adds one result, with a medal by the clock for just the
  entrants that got home. Petrol is used only to take a basket to a toss, and the van is filled each
  winter.
- **Every flight that lands is logged exactly once,** just as it was released. No other move adds a
  flight to the log, changes one or takes one out. A logged flight is flown again from that record
  alone. No later move changes the trust that it shows for a bird, unless an older save has forgotten
  that bird. That this is the trust the bird learned that day is only tested.
- **Each card agrees with the log.** A card has one line, in order, for each logged flight that the
  bird flew and for no other. The line's ending, minutes, medal and errors are the replay's.
  Its record in each weather counts just the lines that began in the basket. Handing the right log
  to the card, the chart, the winter marks and which of the log's three counts a bird goes in are
  only tested.
- **A retired bird stays on record,** just as it was, and is never in the loft again, so it can't fly
  or breed. The pride of the loft has the most points, retired or not, and the lowest ring number on
  a tie. There's none only if no bird has scored.
- **Names that are placed on the map together get rooms that don't touch** each other, or anything
  that they're told to avoid. That a needed name gets a room is checked on every call. That no names
  touch on the screen is only tested, since they're placed in two batches, and nothing proves that
  the second is told to avoid the first, or either to avoid the scale bar and the buttons. Measuring
  them, saying which are needed and keeping them in the frame are only tested too.
- **Of the birds that are within reach of a click, the nearest is the one that's found,** and one is
  found if there's any. Where the birds are drawn, where the click fell and trying the birds before
  the traces are only tested.
- **Retiring a bird and starting over** are done only after the player has pressed Retire or Start
  over in a dialog.
- **Releasing, moving on, hatching and beginning a season** are done only after the check for a
  double press has passed. What that check accepts is only tested.

### Where the proofs stop

- They're about calls that return. That no move panics is only tested.
- They begin with the plan that the game is given, and end with the game and the roll call as
  values. Getting the player's choices into that plan, saving the game, reading older saves and
  drawing it all are only tested.
- They're about this version of the page. A move in a tab that still runs one from before the dusk
  rule takes that rule off every logged flight. Points that were won are kept, but the log and the
  cards then show each bird that found a roof as still flying.
- What's proved of every move holds for each method that changes a `Game`, including any that's
  added later. It wouldn't cover code in game.stet that built or changed one in some other way.
- They take distances, bearings and the random numbers as they come, along with where the moor and
  the clouds lie and how far the pole has swung on each day.
- The claims about dialogs and presses rest on Stet's experimental model of a page, and are about
  the functions in session.stet. They wouldn't cover new code that wrote to the save in some other
  way. That the bird which is retired is the one that the dialog named is only tested.

### Checked when a save is read

No two birds share a ring number, retired or not, no bird is in a flight twice, and each bird's trust
adds up to 100. A flight that's in the air is today's, has all the strays, and has the loft's own
birds, though where they start from isn't compared. The moves are proved to keep these rules. No bird
or release point, today's or a logged one, may be over 5,000 km from the loft, and that real play
keeps to this is only tested. The log's flights aren't compared with the calendar or each other.

A save that fails gives a new loft with a warning, and the first move sets the old text aside under
"game.unread". One that's been edited with care, say to add a landmark, is believed. A saved plan
whose pin is over 5,000 km out gives way to a new plan, as any unreadable plan does.

### Only tested

- The geometry, the edge of the moor, where broken cloud lies, and the pole's swing.
- Which way each cue points at every minute, how keenness sharpens it, how the cues are blended at
  every level of trust, and the size of a cue's average error. The points of trust that move are
  compared with a slow model. That a bird with no cue holds its course, and may set off any way.
- Where the van can reach, that its petrol lasts, and adding up the points.
- Whole games. Random ones are played to the end, and read back from a save after every move.
  Their cards and marks are compared with notes made as each flight landed. Scripted ones check that
  training and breeding each pay.
- That the page shows the past flight that was chosen, opens none while one is in the air, and leaves
  the save alone. What "Plan this again" copies, and when it's offered. That older saves open.
- All that the page shows. Page tests follow the place, the weather and the basket from their
  controls to the saved flight. They read back the lists, the figures, the chart and the canvas's
  pixels, and try double clicks and taps, held keys, reloads, two tabs, damaged saves and screens
  down to 320 pixels wide. They measure the map's names and its scale bar on several screens and
  zooms, and compare flights that begin alike to see that the end isn't given away.
- That a click follows the bird that's painted there, at several minutes, screens and zooms, and that
  one at the edge is clear of the zoom buttons.
- That a stray's distance reads as over 15 km just when it is, once its day is over.
- That turning Direction keeps the distance, in each way that one can be chosen.
- That no save blanks the page. Each number in one is tried at both ends of its range.
- Forced colors. Stet's page tests can't turn them on, so two scripts in test/ drive Chromium, with
  its light and its dark forced palette, and read its screenshots. One counts the pips and finds the
  picked pair, the followed bird, today and the cues' colors. The other compares eight screens with
  the ordinary look: all text must have a contrast of 4.5, each cue must keep its color, the map must
  be the same, and a state that's shown by color alone must still show. Both use a window 1,366
  pixels wide. No real Windows theme, and no other browser, has been tried.

## The code

| In site/src | |
|-|-|
| rules/ | The county, the birds, their flights, the game, its log and the birds' form, as plain functions. promises.stet has the definitions that the game's claims use |
| state/ | The saved game, the plan for the next flight, and the playback of today's or a logged one |
| paint/ | What's drawn on the map's canvases, how far it draws back, and where its names go |
| views/ | The panels, each with its styles and its page tests |

The scripts in test/ check forced colors, and need Node and Chromium.

The map's names and its scale bar are SVG between the canvases, so that they stay sharp at any zoom
and tests can measure them. views/viewport.stet finds the zoom buttons by zoomable's class names.

A flight is worked out in full at the release. Only what decides it is saved, so a reload flies the
same flight again. The log is a list of those launches, so a change to how birds fly would change
the flights in old logs too, unless each launch says whether it applies, as `has_roof_rule` does. The
saved types are recorded in saved/, so run `stet accept` after changing one.

The page uses Stet's look, icons, tabs, dialogs, tooltips, data_table and zoomable. It leaves out
combobox, since a plain select does for two dozen places, and shortcuts, since one button that keeps
the focus moves the game on. It leaves out toasts, since retiring a bird and starting over ask first
and have no Undo, and panes, since the map's shape sets the layout. A bird's three cues, the three
weathers, the six races and the retired birds are short lists in a fixed order, so they aren't data
tables. Stet has no part for charts here. style.css packs the cards of the log and of a bird's lines
more tightly than data_table does, at the same width of 48rem.
