# Reeds for the Starlings

This is a small game in a web page, in which you give a drained field back to the birds. You lay
reeds, water, pasture and paths for twelve days, and each dusk the flock shows how well you did.
Starlings feed on grass, but they only sleep in reeds that are well away from dry land. A tile where
they can sleep is called a roost. Every starling in the count is drawn: it rises from a pasture,
joins the cloud, and comes down on a reed. After the twelfth night you can stay for the winter.

## Running it

    stet run --watch       # serves the game at http://127.0.0.1:8080
    stet prove             # proves its claims
    stet test --scripts    # runs its tests

Serving it needs Node 22.15 or later. The tests need Chromium, and the script among them needs
Python 3. The game is written in Stet, whose pages are experimental, and it has only been tried in
Chromium.

## A first day

Open the game for the first time, in a window that's wider than it is tall, and choose Long Meadow.
The sky says that 60 starlings will come tonight, since there's food for 160 but perches for only 60.
The one golden tile in the middle is the only roost, because no other reeds are clear of dry land.

Reeds are chosen already. Click the tiles marked 1 to 5, in that order. Or keep the mouse off the
field, and press the keys in the table.

    . . . . . . . . . . . T .       r  reeds
     T . . . . . . . . . . . .      R  the roost
    . . . . . . 5 4 . . . . .       ~  water
     . . . . . r r 1 . . . . .      g  pasture
    . . . . . r R r 2 . . . .       =  path
     . . . . g ~ ~ 3 . . . . .      H  the gate
    . . . . . . . . . . . . .       T  an oak
     . . . . . . . . . = . . .      .  drained field
    . . . . . . . . . . H . .

| Tile | Keys | Starlings | Food | Perches |
|-|-|-|-|-|
| 1 | Up, Up, Right, Enter | 60 | 160 | 60 |
| 2 | Down, Right, Enter | 60 | 160 | 60 |
| 3 | Down, Left, Enter | 120 | 160 | 120 |
| 4 | Up, Up, Up, Enter | 120 | 160 | 120 |
| 5 | Left, Enter | 160 | 160 | 180 |

There are now three roosts, and the sky says "There's room for 20 more. Add pasture." Press Watch
the dusk, and 160 starlings come home. One of them has a ring. Next morning takes you to day 2.

## The rules

A season is twelve days on one of three fields. Each day you lay five tiles, and then you watch the
dusk. A tile can be laid over anything but an oak, the gate or its own kind.

- Reeds and water are wet. Everything else is dry, and so is the land round the field.
- Reeds that touch dry land have no perches. Two steps in they have 60, three steps in 120, and
  farther in 180. Any tile that has perches is a roost.
- Pasture within three steps of a roost feeds 80 birds, or 160 if it's beside open water.
- **The evening's flock is the smaller of the food and the perches.** Both are totals for the whole
  marsh, since the flocks merge before they land.
- **Birds fill the perches farthest from dry land first.**
- **Every bird in the display lands on a perch of its own.**
- A path that's joined to the gate, and within two steps of a roost, is a lookout, and has a watcher
  on it. It takes a lookout and 200 birds to make each watcher a volunteer, up to three. A volunteer
  wears orange, carries a flag, and lays one more tile the next day.

### The winter

The twelfth night offers Stay for the winter, which is eight more days on that marsh. A winter's day
has two tiles in place of five, and you may call its dusk with tiles unlaid. They're lost, so the game
asks first.

Each of four weathers comes twice, never two days running, in an order that's drawn as the winter
begins. All the rules above apply to what the weather leaves.

- In frost, water that touches dry land or the fence is ice. Ice is dry land, and doesn't make
  pasture feed more.
- In a flood, drained field, pasture and path that touch two or more tiles of water count as open
  water. Oaks and the gate stay dry.
- In a gale, reeds just two steps in have no perches, so no path is near enough to be a lookout.
- In fog, pasture feeds birds only within two steps of a roost.

**Weather never changes what was laid.** Ice and floods don't spread, since they're worked out afresh
from the laid tiles after every move. A move changes the tile underneath, and is refused or allowed
by that tile.

The outlook, below the field, shows the weather for today and the next two days, up to the eighth, and
says what today's does. **The outlook comes true,** whatever you reload, undo or do in another tab.

The eighth night shows all eight flocks, and offers Another winter. That asks first, and then begins
again from the marsh and the volunteers of the twelfth night, with the weather in a different order.

### Stars and snowflakes

A season scores the largest flock of its twelve days, and a winter scores the sum of its flocks. Each
earns up to three awards. A field keeps its best flock and its best winter, finished or not. Winter
flocks never change its best flock or its stars.

| Field | A star for each | A snowflake for each |
|-|-|-|
| Long Meadow | 1,000 | 8,000 |
| Miller's Dike | 800 | 6,500 |
| Six Oaks | 700 | 5,000 |

### The ringed starling

One bird has a bright ring, which follows her from the pasture to her perch. She comes with every
flock, in winter too. **She's one of the birds counted, and changes no figure or score.**

- A roost will take her unless the flock is so small that it all sleeps deeper.
- On her first night she takes the deepest roost. From then on she goes back to the tile where she
  last slept. If that won't take her, she moves to the nearest roost that will, by steps from that
  tile. Ties go to the deeper roost, and then to the first in reading order.
- On an evening with no starlings she stays away, and remembers her tile.
- A new season starts her afresh. Another winter takes her back to her tile as of the twelfth night.

### The controls

Pick reeds, water, pasture or path, and click or tap the field to lay it. Pointing at a tile shows
what the move would change. On a touch screen, slide a finger to the tile or hold one there. On the
keyboard, 1 to 4 pick a tile, the arrows move, Enter lays it, Ctrl+Z undoes, and D calls the dusk.
Undo reaches back to the morning, or to the last reload.

## The fine points

### Fingers

**Looking at a tile never spends one.** A finger lays a tile only by a tap, which lifts within half a
second and never leaves the tile where it came down. It may wobble as far as the browser allows any
tap to, which is 15 pixels in Chromium. A slide or a hold leaves its last tile pointed at, even if it
ends off the field. A tap leaves its tile pointed at in winter, and the tips showing before that.

### What the page shows

- **Every number on the field is whole and true.** Each label keeps to its own tile, clear of the
  others and of the ring. Where a change's number has no room, its tile shows just a plus or a minus,
  in its color, and the line below the field gives the totals.
- If a tile can't be laid, that line says why, for three seconds or until the game moves on. Only the
  latest refusal shows, and in a smaller window it takes the place of the hint.
- Pointing at a tile names the weather if the tile is frozen or flooded, has lost any perches or
  food, or is a path that has lost its view or its way to the gate.
- **A night always shows the ringed starling on the same perch,** however and in whichever tab it's
  seen. A line says whether she has joined the flock, is back or has moved. By day her tile has a
  small ring at its right end, whatever has been laid there, and pointing at it says that it's hers.
  The title screen has no ring.
- If the browser resets its graphics, the picture comes back by itself.
- High contrast and very large text aren't supported.

### Saves and tabs

The browser keeps one season with its winter, and each field's bests. A new season asks before it
replaces a marsh that has had a tile laid in it, finished or not.

An evening is counted once, as its dusk begins. Its night belongs to the day that it ends, and lasts
until you press Next morning. Until then, a reload or the field's card opens on that night, where you
can watch it again. A finished marsh's card says so, and opens its last night.

Tabs share the season, and follow each other to the night and the morning. If one has missed what
another saved, its next move is dropped, and it catches up and says so. Two tabs that move within
milliseconds may lose one move, since the browser has no lock on the save.

A save from before nights were kept opens on the next morning, or on the last night if its season is
finished. In a save from before the ring, she joins the next flock.

A save is checked as the page opens. A damaged record, season or winter is set aside, the rest is
kept, and the player is told. A season counts as damaged if the ringed starling's tile is, if it has
more tiles in a day or more evenings than the rules allow, or if its night follows no dusk. A winter
is checked in the same ways, and for its order of weather, and is set aside by itself. A field's
bests are never less than the kept season and its winter show. Nothing is kept of a save that's no
longer JSON. Nothing checks that a marsh, its flocks or her tile were come by fairly.

## What's proved

These hold for every marsh, season and weather. The proofs don't rule out a crash or a hang, and those
about drawing and asking trust that Stet runs a page as its model says.

- Each tile has just the perches, food, ice or flood that the rules give it, with steps counted by the
  shortest walk. The flock, the lookouts and the volunteers follow their rules, in that day's weather.
- The display has just the birds that were counted. Each takes off before the flocks merge, and ends
  on its own perch, with no deeper perch left empty. As many shapes are drawn as there are birds in
  sight, and only feeding birds may be out of sight.
- A move changes only its own tile, and never an oak or the gate. A refused move changes nothing, and
  a preview uses the marsh that the move would leave.
- A touch counts as a tap just if it's quick enough, and is only seen on one tile.
- A day has just its tiles and one dusk, and no tile is laid at night. A morning moves on one day,
  changes no tile or past flock, and never follows a last night.
- A winter begins only on a last night, from the twelfth night, and never changes the twelve days.
  Its order of weather keeps the rules and never changes, and the outlook is taken from it.
- The ringed starling keeps her rules, and her arrival is recorded truly. Given her roost, the
  display lands her there, and draws one ring just if she's in the flock.
- Both scores, the awards that a score earns and the next goal follow their rules.
- A season's saved text reads back as the same season. A field's bests are at least the kept season's
  scores. The rule for saving raises them to those scores, changes no other best, and replaces only
  the season that it's told to expect.
- Starting a season over a begun marsh, calling the dusk with tiles unlaid and Another winter each
  need the player's yes.

## What's only tested

**All that the page shows is only tested,** and so is what it gives to the proved rules: the marsh,
the weather, her roost, the score and goal for each award, and the tile that a click, a key or a
finger means. These are only tested too:

- Only a tap lays a finger's tile, and only Next morning ends a night. What's lost is what the player
  was asked about, and nothing else loses it.
- The page always saves by its rule, and in the same text as before. Reloads, Undo, other tabs, full
  storage, and old or damaged saves work as described above.
- The display runs to its end, each perch is a separate spot on a reed, and the deepest birds land
  first. In flocks of about 60 to 3,780, the birds become one cloud before any dives, and a sample of
  them never jump or leave the screen. In six flocks, every bird is found in the canvas's pixels, but
  for the few behind the ring's line.
- Any allowed order of weather can come up, and a recorded season wins three stars on each field.
- Every screen fits seven sizes of window, from 320 by 568 and 568 by 320 up, with no words over the
  field, the moon or the corner buttons. At 960 by 600, every change's label has its number.
- The first day above gives its figures, and the picture comes back after a graphics reset.

Touch has only been tried as Chromium emulates it.

## The code

The page is in site/src. A file's tests and styles are beside it, under the same name.

| Where | What's there |
|-|-|
| rules/ | This is the game, as plain functions and types. Start with survey.stet and roosting.stet. A day's rules are in stretch.stet, for both the twelve days and the winter. season.stet holds those two stretches, and saved.stet has the shape in which they're saved. |
| game.stet | It has the state, and all that the player can do to it. keys.stet and pointer.stet call it for the keyboard, the mouse and fingers. |
| stage.stet | It runs the canvas's frames, while mood.stet drifts the light and the view. |
| scene/ | This is the drawing. flight.stet plans the display, murmuration.stet moves the birds, and badges.stet lays out the labels. |
| app.stet | It puts the other views together. Most of their sentences are in words.stet. |
| ../windows.css | It names the kinds of window that the styles use. ../style.css has the styles that several views share. |
| player.tests | It has the steps that the page's tests share, and rules/samples.tests has their marshes and seasons. Tests that span several files are named for their subject, such as fingers.tests. |

Stet compares the code that reads a save with its copy in saved/, so after a change to stretch.stet
it may ask you to vouch for old saves. See that saved_text.tests and rules/progress.tests pass first.

The page uses Stet's look, icons, dialogs, toasts, tooltips, shortcuts, undo and data table. It
leaves out tabs, since choosing a tile shows no panel, and extra/zoomable, since the whole field and
its sky are always in view. A refusal isn't a toast, since toasts stack, and lie over the field in a
small window.
