# Reeds for the Starlings

A small game in a web page. You give a drained field back to the birds, five tiles a day for twelve
days, and each dusk the flock shows how well you did. Every starling in the count is drawn: it rises
from a pasture, joins the cloud, and comes down on a reed. Then you can stay for the winter.

    stet run --watch    # serves it at http://127.0.0.1:8080, and needs Node 22.15 or later
    stet test           # the page's tests need Chromium, and with --scripts, Python 3
    stet prove

It's written in Stet, whose pages are experimental. It has only been tried in Chromium. If the browser
resets its graphics, the picture comes back by itself. High contrast and very large text aren't
supported.

## Playing

Choose one of three fields. Pick reeds, water, pasture or path, and click or tap the field to lay
it. Pointing at a tile shows what the move would change. When the day's tiles are laid, watch the
dusk. A season's largest flock earns up to three stars.

**Looking at a tile never spends one.** A finger lays a tile only by a tap: it lifts within half a
second, and never leaves the tile where it came down. It may wobble as far as the browser allows any
tap to, which is 15 pixels in Chromium. A slide or a hold lays nothing, and leaves its last tile
pointed at, even if it ends off the field. A tap leaves its tile pointed at in winter, and the tips
showing before that.

**Every number on the field is whole and true.** Each label keeps to its own tile, clear of the others
and of the ringed starling's ring. Where a change's number has no room, its tile shows just a plus or
a minus, in its color, and the line below the field gives the totals.

If a tile can't be laid, the line below the field says why, for three seconds or until the game moves
on. Only the latest refusal shows. In a narrow window it takes the place of the hint.

An evening lasts until you press Next morning. Until then, a reload or the field's card opens on its
night, where you can watch it again. It's counted once, as its dusk begins. A save from before
evenings were kept opens on the next morning, or on the last night if its season is finished. A
finished marsh's card says so, and opens that last night.

On the keyboard, 1 to 4 pick a tile, the arrows move, Enter lays it, Ctrl+Z undoes, and D calls the
dusk. The browser keeps one season with its winter, and each field's best flock and best winter. Undo
reaches back to the morning, or to the last reload. A new season asks before it replaces a marsh that
has had a tile laid in it, finished or not.

Tabs share the season, and follow each other to the night and the morning. If one has missed what
another saved, its next move is dropped, and it catches up and says so. Two tabs that move within
milliseconds may lose one move, since the browser has no lock on the save.

## The rules

- Reeds and water are wet. Everything else is dry, and so is the land round the field.
- Reeds that touch dry land have no perches. Two steps in they have 60, three steps in 120, and
  farther in 180. A tile that has perches is a roost.
- Pasture within three steps of a roost feeds 80 birds, or 160 if it's beside open water.
- **The evening's flock is the smaller of the food and the perches.** Both are totals for the whole
  marsh. Food only has to be near some roost, since the flocks merge before they land.
- **Birds fill the perches farthest from dry land first.**
- **Every bird in the display lands on a perch of its own.**
- A tile of path that's joined to the gate, and within two steps of a roost, is a lookout, and has
  a watcher on it. It takes a lookout and 200 birds to bring each volunteer, up to three. They're the
  watchers who wear orange and carry a flag, and each lays one more tile the next day.
- A tile can be laid over anything but an oak or the gate.

## The winter

The twelfth night offers Stay for the winter: eight more days on that marsh, in which every evening
counts. Each day has 2 tiles, and one more for each of last night's volunteers. Its dusk may be called
with tiles unlaid. They're lost, so it asks first.

Frost, flood, gale and fog each come twice, never two days running, in an order that's drawn as the
winter begins. The outlook, below the field, shows today's weather and the next two days', and says
what today's does. A night belongs to the day that it ends, and nothing shows past the eighth day.

- Frost: water that touches dry land or the fence is ice. Ice is dry land, and doesn't make pasture
  feed more.
- Flood: drained field, pasture and path that touch two or more tiles of water count as open water.
  Oaks and the gate stay dry.
- Gale: reeds just two steps in have no perches, so they aren't roosts.
- Fog: pasture feeds birds only within two steps of a roost.

Ice and floods don't spread. They're worked out from the tiles as they were laid, afresh after every
move. A move changes the tile underneath, and is refused or allowed by that tile. All the rules above
then apply to what the weather leaves. So no path is ever a lookout in a gale.

Pointing at a tile names the weather if it's frozen or flooded, or has lost any perches or food, or
is a path that has lost its view or its way to the gate.

- **Weather never changes what was laid.**
- **The outlook comes true.** No reload, Undo or other tab changes a winter's weather.
- **In every weather, the flock is the smaller of food and perches, the deepest perches fill first,
  and every bird lands on its own.**

A winter scores the sum of its flocks. It earns up to three snowflakes, one for each 8,000 at Long
Meadow, 6,500 at Miller's Dike and 5,000 at Six Oaks. Each field keeps its best winter total, finished
or not. Winter flocks never change a season's record or stars.

The eighth night shows all eight flocks, and offers Another winter. That asks first, and then begins
again from the marsh and the volunteers of the twelfth night, with the weather in a different order.

## The ringed starling

One of the flock has a ring. She comes with a season's first flock, and with every flock after that,
in winter too.

- A roost will take her if it has perches that night, and the flock isn't so small that it all
  sleeps deeper.
- On her first night she takes the deepest roost. From then on she goes back to the tile where she
  last slept. If that won't take her, she moves to the nearest roost that will, by steps from that
  tile. Ties go to the deeper roost, and then to the lower tile number, in reading order.
- On an evening with no starlings she stays away, and remembers her tile.
- A new season starts her afresh, and so does the next dusk of a save from before she had a ring.
  Another winter takes her back to where she'd last slept by the twelfth night.
- **The ring changes no figure or score. She's one of the birds counted.**
- **A night always shows her on the same perch,** after Watch again, Skip to nightfall or a reload,
  and in another tab.

A bright ring follows her from the pasture, through the cloud, to her perch. Each night that she
comes, a line says whether she has joined the flock, is back or has moved. By day, the tile where she
last slept has a small ring at its right end, whatever has been laid there since, and pointing at it
says so. Labels move over if they'd touch it. The title screen has no ring.

## What's proved

These rules are proved for every marsh, every season and every weather. One gap applies to them all:
**what the page shows is only tested.** That means its figures, labels, previews, words and pictures,
and that they go by the right marsh and weather. So are reloads, Undo, other tabs and reading a save.

| Proved | Also only tested |
|-|-|
| **The marsh** | |
| Steps are counted by the shortest walk. A tile's depth is its steps from dry land, or from beyond the fence. Only reeds and water are wet. | |
| Each tile has just the perches and food that the rules give it. The flock is the smaller of the two totals. | |
| The lookouts are just the paths that are joined to the gate and within two steps of a roost. Each has one watcher. It takes a lookout and 200 birds to make one a volunteer, up to three. | |
| **The dusk** | |
| The display has just the birds that were counted. Each gets its own perch, in reeds that touch no dry land. No perch is left empty that's deeper than one that's taken. | That each perch is a separate spot on a reed, and that the deepest birds land first. |
| Every bird takes off before the flocks merge, lands afterward, and is on its perch when the display ends. | Its way there, and that the display runs to its end. |
| However large the flock, as many shapes are drawn as there are birds in sight. Only birds that are still feeding may be out of sight. | |
| **The days** | |
| A move changes only its own tile, and never an oak or the gate. A refused move changes nothing. A preview uses the marsh that the move would leave. | Which tile a click, a touch or a key means. |
| A touch counts as a tap just if it lasts no more than half a second, and is only ever seen on one tile. | That the page sees each tile that a finger crosses, and that a finger lays nothing but by a tap. |
| A day has five tiles, or two in winter, and one more for each volunteer. Its dusk comes once: when they're all laid, or in winter at any time. | |
| No tile can be laid at night. The morning moves on one day, and changes no tile or past flock. A season ends on its twelfth night, and a winter on its eighth. | That only Next morning ends a night. |
| **The winter** | |
| Ice and floods cover just the tiles that the rules say, and never change what was laid. A move is allowed or refused by the tile underneath. Each evening is counted in that day's weather. | |
| Each weather comes twice, never two days running. No move, dusk or morning changes the order. The outlook gives today's and the next two days', up to the eighth. | That any such order can come up. |
| A winter begins only on a last night, from the twelfth night's marsh and volunteers. Another winter has a different order of weather. No winter changes the twelfth night, or the flocks that earn stars. | |
| **The ringed starling** | |
| She comes with every flock, and otherwise remembers her tile. Her first roost is the deepest. She never leaves one that will take her. If she must, she takes the nearest, with ties as above. Whether she joined, is back or has moved is recorded truly. | |
| Only a dusk moves her, and she changes no count. A new season starts her afresh, and each winter starts from her twelfth night's tile. | |
| Given her roost, the display makes her one of the birds counted, and lands her there. One ring is drawn if she's in the flock, and none if she isn't. | That it's given that night's roost, and that the ring is round her. |
| **Scores and saving** | |
| A season's best flock is its largest. A flock earns a star for each goal that it reaches, up to three. | The goals, and that the stars go by the best flock. |
| A winter's total is the sum of its flocks. A total earns a snowflake for each goal that it reaches, up to three. | The goals, and that this total is the one used for the snowflakes and the best winter. |
| Whatever a save held, a field's best flock is at least each flock of the season that's kept there, and its best winter is at least that winter's total. | Which parts of a damaged save are kept. |
| The rule for saving raises a field's record to the season's best flock, if that's higher. It never lowers a record or a best winter, or changes another field's. It refuses to replace any season but the one that it's told to expect. | That the page always saves by this rule, and expects the season that the tab last saw. |
| Starting a season needs the player's yes if the marsh to be lost has had a tile laid. So does Watch the dusk with tiles unlaid, and so does Another winter. | That what's lost is what was asked about, and that nothing else loses a marsh, a winter or a day's tiles. |

The proofs don't rule out a crash or a hang. Those about drawing and asking also trust that Stet runs
a page as its model says.

## What's only tested

Besides the gaps above:

- The flight, for flocks from about 60 birds to 3,780: separate flocks become one cloud before any
  bird dives, and a sample of the birds never jump or leave the screen.
- Every bird's pixel is read back from the canvas, in the air and on its perch, for flocks of 160 and
  of 3,780, and for one in each weather. The ring is drawn over the flock, so that leaves out the few
  birds that are behind its line.
- The ring is read back from the pasture to the perch, in each weather and in none, at 568 by 320.
  The ringed starling's choice of roost is compared with a slow model's.
- The four weathers' skies differ by day and at dusk, ice and a flooded pasture differ from water, and
  a label keeps its color in each weather.
- A recorded season wins three stars on each field.
- The buttons and the field fit seven sizes of window, from 320 by 568 and 568 by 320 up.
- In each of them, with touch or a mouse, the moon and the corner buttons are clear of all words and
  earned stars, and the journal's five columns show without scrolling sideways, however it's sorted.
- In each of those sizes a refusal shows alone, covers no tile or button, and leaves the notices of a
  damaged save and of catching up where they are.
- In each of them a night's words and stars lie above the horizon, in a season and in a winter.
- In each of them a winter's forecast, outlook and reports cover no tile, and its card fits.
- In each of them every label is on its own tile, whole or as just its sign, and touches neither
  another label nor the ring, wherever that is. At 960 by 600 every change has its number.
- Slides, holds, taps and second fingers are drawn at random, and only the taps lay a tile. Touch has
  only been tried as Chromium emulates it.
- test/graphics_reset.py restarts Chromium's graphics on the title screen, by day, at dusk, at night
  and in a frost, and checks that the picture comes back the same.
- A reload or a marsh's card opens where it was left, and an older save opens as it did. After every
  event in the page's tests, day or night on the screen is checked against the season that's kept.
- The watchers' faces and the volunteers' flags are read back from every tile of six marshes.
- All else that the page shows and does. Its tests read back the figures and some of the canvas's
  pixels, and try the keyboard, touch, double clicks, reloads, two tabs, a tab that missed a save,
  full storage and a damaged save.

## What's checked as it runs

A save is checked as the page opens. A record that's damaged is set aside, and so is a season that's damaged
or has more tiles in a day or more evenings than the rules allow, or a night that follows no dusk. A
winter is checked in the same ways, and for the order of its weather, and is set aside by itself. The
rest is kept, and the player is told. A field's best flock and best winter are never less than the
kept season and its winter show, whatever became of its records. Nothing is kept of a save that's no
longer JSON. The ringed starling's tile is part of its season or winter. Nothing checks that a marsh,
its flocks or her tile were come by fairly.

## The code

| In site/src | |
|-|-|
| rules/ | The game, as plain functions and types. Start with survey.stet and roosting.stet, and then stretch.stet, weather.stet and ringed.stet. |
| scene/ | The drawing. flight.stet plans the display, murmuration.stet moves the birds, and badges.stet lays out the labels. |
| game.stet | The state, and what the player can do to it. |
| The rest | The views, their words and their tests. |

The page uses Stet's look, icons, dialogs, toasts, tooltips, shortcuts, undo and data table. It
leaves out tabs, since choosing a tile shows no panel, and extra/zoomable, since the whole field and
its sky are always in view. A refusal isn't a toast, since toasts stack, and lie over the field in a
small window.
