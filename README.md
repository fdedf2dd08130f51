# The Loft and the Pole

This is a game about training homing pigeons. Each of your birds steers by its own blend of the sun,
remembered landmarks and an inner compass, and learns which to trust. Then the magnetic pole begins
to wander, and your best navigators start flying in spirals. You choose their training flights and
breed them, so that they keep coming home and win as many points as they can in six races.

The game is a web page, written in Stet. Stet's pages are experimental, and this one has been tried
only in Chromium.

## Fly a first toss

You need Stet, and Node 22.15 or later. Run this command in the project's folder, and then open
http://127.0.0.1:8080 in your browser.

    stet run --watch

A training flight is called a toss, and a new game opens on "Toss 1 of 4". If you've played in this
browser before, press "New loft" and then "Start over", which ends that game.

1. Under "Release from", choose Harrow Mill. The red pin moves there, and the panel says
   "41 km south".
2. Press "Overcast", and then "Release 6 birds".
3. Watch the birds fly, or press "Skip to the end". The panel lists each of the six as home, still
   flying or boarding elsewhere. Their routes and times differ from game to game.
4. Press Tansy's name in that list to read what her cues said. The sun and the landmarks were both
   "silent all the way", since the sky was overcast and she knew no landmarks yet. She had only her
   compass.
5. Press "Plan the next toss". The panel now says "Toss 2 of 4", and the petrol has "159 km left".

## What's proved, and what's only tested

Stet's prover has shown that these rules hold in every game:

- A pigeon steers only by the cues where it is, and an overcast sky hides the sun completely.
- It recognizes only landmarks that it has flown past.
- Every released bird is listed exactly once, as home, still flying or boarding elsewhere.
- The cue that helped a bird most never loses its trust, and one that misled it never gains any.
- No move skips a day or brings one back, and every flight that lands is logged exactly once.

The proofs are about the game's rules, and not about what you see. All that the page shows is only
tested. So are saving and opening a game, the geometry, which way each cue points, how far the pole
swings, just how much trust moves, and that no move panics.

Each rule below that's proved is marked, and the rest are only tested.
[Where the proofs stop](#where-the-proofs-stop) gives the limits that all the proofs share.

    stet prove           # proves the claims
    stet test            # runs the tests, and those of the page need Chromium
    stet test --scripts  # also checks forced colors, which needs Node too

## The rules

### Seasons and races

- **Proved.** There are six seasons, each of four tosses and a race, and no move skips a day or
  brings one back.
- **Proved.** The club picks a race's place and weather. A race adds one result, with a medal by the
  clock for just the entrants that are home by dusk. That a medal is worth 3, 2 or 1 points, and
  adding those up, is only tested.
- **Proved.** No bird is lost. A stray carries on at the next release, though it can't win a race,
  and all are sent home after each season.
- **Proved.** The pride of the loft is the top scorer, retired or not, and there's none only if no
  bird has scored. A tie goes to the elder, which is the one with the lower ring number.

### Planning a toss

- Click the map, pick a place, or set a direction and a distance. Then choose the weather and the
  birds. The van has 200 km of petrol a season, and a toss is at least 20 km.
- **Proved.** A toss is flown in the weather of its plan. Petrol is used only to take a basket to a
  toss, and the van is filled each winter.
- The pin and the basket last through a season's tosses, and are reset for the race.
- Turning Direction keeps the distance that was last chosen, by the map, a named place, Distance or
  "Plan this again". The pin stops at the map's edge, and goes back out where there's room. Back at
  the direction that it began from, it's just where it was. The panel, the release and the petrol go
  by where the pin really is, and the longer distance is forgotten at a reload.
- A double click or tap that zooms the map leaves the pin where it was.
- While you're planning a toss, a past toss that had a basket offers "Plan this again", beside its
  name once it's been opened. That takes every bird that wasn't in that day's basket out of today's,
  which then lasts like any other basket.

### Flying

- **Proved.** At every minute, a bird has the sun unless cloud hides it, which an overcast sky does
  completely. It has its compass unless it's over Ironstone Moor, and a landmark just when one that
  it knows is within 15 km.
- **Proved.** It sets off from the release point, or from where it spent the night, facing a random
  way. Only those cues and its trust in them turn it, so its trust in a silent cue makes no
  difference.
- **Proved.** The pole turns only the compass, and each flight is flown in that day's field. A bird's
  compass is true on the day that it joins the loft, and is never reset. That it's then off by as
  much as the pole has swung is only tested.
- **Proved.** At every minute, each released bird is listed exactly once, as home, still flying or
  boarding elsewhere. That includes the strays of earlier days, and no bird that stayed at home is
  listed. Once the flight has landed, the game has each bird where the last roll call put it.

### Coming down, and dusk

- **Proved.** Before dusk, a bird comes down just when it's within 4 km of your loft, or, after two
  hours, within 8 km of any loft.
- **Proved.** Dusk is three hours after the release, and a bird that's still in the air then looks
  for a roof, stray or not. It's home if your loft is within 15 km, or else boarding if a neighbor's
  is, and otherwise still flying. Exactly 15 km counts, in any weather, and only where it is at dusk
  matters. This roof rule doesn't cover some flights in [older saves](#older-saves).
- A bird that finds a roof is like any other that's home or boarding. Its time is 180 minutes, and it
  learns from those minutes alone. Its trace runs on to the roof in the color of its last minute.
  That stretch isn't drawn before dusk, and teaches it no landmark.
- Once its day is over, a bird that's over 15 km out, and would be rounded to 15, is shown in tenths,
  rounded up.

### Learning

- **Proved.** Founders and chicks know no landmarks. A flight teaches a bird just those that it was
  within 8 km of at the start of some minute, and only if it got home. No other move teaches it one,
  and none makes it forget one.
- Trust is in shares that add up to 100. A cue helped if it pointed less than 35° from home on
  average, and misled if it was more than 35° off. What a misleading cue loses goes to the cues that
  helped, and to a silent one only if none did. A bird that all three misled learns nothing.
- **Proved.** A bird trusts the helpful cues more, in these ways. Working out the averages, and just
  how many points move, is only tested.
  - The cue that helped most never loses trust, and gains if a worse one has 6% or more.
  - Any other that helped loses at most six points for each cue that did better.
  - One that misled never gains. It loses if it has 6% or more, unless all three misled.
  - A silent cue gains only if another misled and none helped.
  - A bird keeps what it learned, and nothing but its own flights changes its trust.

### Breeding and retiring

- **Proved.** A grown hen and cock have a chick just when it's winter, fewer than three have hatched
  and one of the eight perches is free. Each of its senses is as keen as one parent's, or one better,
  and its trust is halfway between theirs. No bird joins in any other way.
- **Proved.** A bird leaves only by being retired, in winter, and the last grown hen or cock can't
  be. It stays on record just as it was, and is never in the loft again, so it can't fly or breed.
- The loft book keeps a retired bird's points and card. In winter, five marks show how each grown
  bird's last season went.

### Watching a flight

- A trace has the color of the cue that the bird was leaning on most. Click a bird or its trace to
  follow it, and see where each cue was pointing and how its trust changed.
- **Proved.** Of the birds within reach of a click, the nearest is found, and one is found if there's
  any. Where the birds are drawn and where the click fell are only tested.
- On a tie, the bird that's drawn on top wins. A bird comes before a trace that passes under it, and
  a click that just misses goes to a trace that's near, or else to the bird.
- Until a flight's end has been shown, nothing on the page gives it away. The slider and the chart
  span 180 minutes, and the chart's height fits the errors so far. A drag past the end lands the
  flight, and the slider shrinks to its length when it's let go.

### The map

- If the followed bird leaves the county, the map draws back to hold its trace so far. The player's
  own zoom is kept, and works on top of that.
- Any other bird that's off the map is held at its edge, and can be clicked there. It goes just above
  the zoom buttons if they'd cover it. A bird that's on the map is drawn where it really is, even as
  it passes under them.
- The map's names are in type of at least 10 pixels, and touch neither each other, the scale bar nor
  the zoom buttons. One with no room is left out, and places give way to birds. The loft, the race
  point and the followed bird are never left out, and that bird is named at the frame's edge if the
  player has zoomed in elsewhere.
- **Proved.** Names that are placed together get rooms that don't touch each other, or anything that
  they're told to avoid. That a needed name gets a room is checked on every call. That no names touch
  on the screen is only tested, since they're placed in two batches, and nothing proves what either
  is told to avoid. So are measuring them, saying which are needed and keeping them in the frame.
- The race point isn't marked during a toss, and its name is written over the traces.

### Looking back

- Choose a flight in the log to see it as it was flown, unless birds are in the air. Choose a bird in
  the loft book for its form card, which has its flights, a chart of its trust and its record in each
  weather. A card can be read while birds are in the air, though its lines don't open until they're
  down.
- **Proved.** Every flight that lands is logged exactly once, just as it was released, and is flown
  again from that record alone. No other move adds a flight, changes one or takes one out. No later
  move changes the trust that it shows for a bird, unless an older save has forgotten that bird. That
  this is the trust the bird learned that day is only tested.
- **Proved.** A card has one line, in order, for each logged flight that the bird flew and for no
  other. The line's ending, minutes, medal and errors are the replay's. Its record in each weather
  counts just the lines that began in the basket. Handing the right log to the card, the chart, the
  winter marks and which of the log's three counts a bird goes in are only tested.

### Presses and forced colors

- **Proved.** Retiring a bird and starting over are done only after the player has pressed Retire or
  Start over in a dialog. That the bird is the one that the dialog named is only tested.
- **Proved.** Releasing, moving on, hatching and beginning a season are done only after the check for
  a double press has passed. That it counts two taps within half a second as one, and all else that
  it accepts, is only tested.
- In forced colors, such as Windows' high contrast, the map, the cues and the medals keep their own
  colors. The followed bird, the picked pair and today take the system's highlight. An empty pip is
  a speck, and an error or a loss that would be red is bold, with a wavy line under it.

### Saves

- The game and its log are saved in the browser after every move, and so is the plan for the next
  flight.
- A save that's been edited with care, say to add a landmark, is believed, unless it would blank the
  page or it fails one of the next two checks. Those are made as it's read.
- No two birds may share a ring number, retired or not, no bird may be in a flight twice, and each
  bird's trust must add up to 100. A flight that's in the air must be today's, and have all the
  strays and only the loft's own birds, though where they start from isn't compared. The log's
  flights aren't compared with the calendar or each other. The moves are **proved** to keep these
  rules.
- No bird, release point or pin may be over 5,000 km from the loft, even in the log. Real play keeps
  within about 1,000 km, which is only tested. A bird that was edited to just under the limit and
  then flies further costs the game at the next reload.
- A game that can't be read gives a new loft with a warning, and the first move sets the old text
  aside under "game.unread". A plan that can't be read gives way to a new plan.

### Older saves

- A game that was saved before there was a log has only its last flight, and the log says so if there
  were earlier ones. In winter those are marked "not kept", since "not flown" might be untrue. Birds
  that it had already retired are gone.
- A logged flight shows the trust that each bird really had afterward, even if it landed under an
  earlier rule.
- In a game that was saved before the roof rule, the logged flights end as they did, and so does one
  that was in the air. The rule begins with the next release.
- A move in a tab that still runs a page from before the roof rule takes that rule off every logged
  flight. Points that were won are kept, but the log and the cards then show each bird that found a
  roof as still flying.

## Where the proofs stop

- They're about calls that return. That no move panics is only tested.
- They begin with the plan that the game is given, and end with the game and the roll call as
  values. Getting the player's choices into that plan, saving the game, reading older saves and
  drawing it all are only tested.
- They're about this version of the page, and not a tab that runs an [older one](#older-saves).
- What's proved of every move holds for each method that changes a `Game`, including any that's
  added later. It wouldn't cover code in game.stet that built or changed one in some other way.
- They take distances, bearings and the random numbers as they come, along with where the moor and
  the clouds lie and how far the pole has swung on each day.
- The claims about dialogs and presses rest on Stet's experimental model of a page, and are about
  the functions in session.stet. They wouldn't cover new code that wrote to the save in some other
  way.

## What the tests try

- Tests of the rules cover the geometry, the edge of the moor, the clouds, the pole's swing, the
  van's reach and that its petrol lasts. They check which way each cue points, how keenness sharpens
  it, how the cues are blended and each one's average error, and that a bird with no cue holds its
  course and may set off any way. The points of trust that move are compared with a slow model.
- Random games are played to the end, and read back from a save after every move. Their cards and
  marks are compared with notes made as each flight landed. Scripted games check that training and
  breeding each pay.
- Page tests follow the place, the weather and the basket from their controls to the saved flight,
  and read back the lists, the figures, the charts and the canvas's pixels. They try double presses,
  held keys, reloads, two tabs, several zooms and screens down to 320 pixels wide. They check that a
  past flight leaves the save alone, and compare flights that begin alike to see that the end isn't
  given away.
- Older and damaged saves are opened, and each number in a save is tried at both ends of its range.
- Stet's page tests can't force colors, so two scripts in test/ drive Chromium, with its light and
  its dark forced palette, and read its screenshots. One counts the pips and finds the picked pair,
  the followed bird, today and the cues' colors. The other compares eight screens with the ordinary
  look: all text must have a contrast of 4.5, each cue must keep its color, the map must be the same,
  and a state that's shown by color alone must still show. Both use a window 1,366 pixels wide. No
  real Windows theme has been tried.

## The code

| In site/src | |
|-|-|
| rules/ | The county, the birds, their flights, the game, its log and the birds' form, as plain functions with no vars or views. promises.stet has the definitions that the game's claims use |
| state/ | The saved game, the plan for the next flight, and the playback of today's or a logged one |
| paint/ | How the map's canvases are painted, how far it draws back, and where its names go |
| views/ | The panels and the map, each with its styles and its page tests. What they share is in words.stet and the files that end in _parts |
| helpers/ | All that the tests share: games to start from, edited saves, and ways to work the page |

To learn what the map draws on any screen, read views/map_scene.stet. A click on it goes to
views/map_pointer.stet, and views/map_picking.stet finds the bird. The map's names and its scale bar
are SVG between the canvases, so that they stay sharp at any zoom and tests can measure them.
views/viewport.stet finds the zoom buttons by zoomable's class names.

A flight is worked out in full at the release. Only what decides it is saved, so a reload flies the
same flight again. The log is a list of those launches, so a change to how birds fly would change
the flights in old logs too, unless each launch says whether it applies, as `has_roof_rule` does. The
saved types are recorded in saved/, so run `stet accept` after changing one.

The spec functions, promises.stet, `learn_slowly`, the tests' own arithmetic and the numbers in
claims repeat the code on purpose. Keep them apart from it, so that one slip can't change both.

The page uses Stet's look, icons, tabs, dialogs, tooltips, data_table and zoomable. It leaves out
combobox, since a plain select does for two dozen places, and shortcuts, since one button that keeps
the focus moves the game on. It leaves out toasts, since retiring a bird and starting over ask first
and have no Undo, and panes, since the map's shape sets the layout. A bird's three cues, the three
weathers, the six races and the retired birds are short lists in a fixed order, so they aren't data
tables. Stet has no part for charts here. style.css packs the cards of the log and of a bird's lines
more tightly than data_table does, at the same width of 48rem.
