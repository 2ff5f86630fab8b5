# Reeds for the Starlings

A small game in a web page. You give a drained field back to the birds, five tiles a day for twelve
days, and each dusk the flock shows how well you did. Every starling in the count is drawn: it rises
from a pasture, joins the cloud, and comes down on a reed.

    stet run --watch    # serves it at http://127.0.0.1:8080, and needs Node 22.15 or later
    stet test           # the page's tests need Chromium
    stet prove

It's written in Stet, whose pages are experimental. It has only been tried in Chromium.

## Playing

Choose one of three fields. Pick reeds, water, pasture or path, and click or tap the field to lay
it. Pointing at a tile shows what the move would change. When the day's tiles are laid, watch the
dusk. A season's largest flock earns up to three stars.

On the keyboard, 1 to 4 pick a tile, the arrows move, Enter lays it, Ctrl+Z undoes, and D calls the
dusk. The browser keeps one season, and each field's best flock. Undo reaches back to the morning,
or to the last reload. Tabs share that season. If one has missed what another saved, its next move is
dropped, and it catches up and says so.

## The rules

- Reeds and water are wet. Everything else is dry, and so is the land round the field.
- Reeds that touch dry land have no perches. Two steps in they have 60, three steps in 120, and
  farther in 180. A tile that has perches is a roost.
- Pasture within three steps of a roost feeds 80 birds, or 160 if it's beside open water.
- **The evening's flock is the smaller of the food and the perches.** Both are totals for the whole
  marsh, since the flocks merge before they land.
- **Birds fill the perches farthest from dry land first.**
- **Every bird in the display lands on a perch of its own.**
- A tile of path that's joined to the gate, and within two steps of a roost, is a lookout. It takes
  a lookout and 200 birds to bring each volunteer, up to three. Each lays one more tile the next day.
- A tile can be laid over anything but an oak or the gate.

## What's proved

For every marsh:

- A tile's depth is its distance from the nearest dry land.
- The roosts are just the reeds that touch no dry land, and there's food on just the pastures that
  are in range of a roost.
- The flock is the smaller of the total food and the total perches.
- The display's plan has exactly that many birds. Each is given a perch that exists, and no two are
  given the same one. No perch is left empty that's deeper than one that's taken.
- A move changes only its own tile, and never an oak or the gate. One that's refused changes nothing.
- No day has more tiles than it's allowed, or two dusks, and no season has more than twelve evenings.
- Saving a season never lowers a field's best flock.

The proofs are about calls that return, so they don't rule out a panic.

## What's only tested

- Counting steps on the grid, which the proofs take as given. It's compared with a walk, for every
  pair of tiles.
- How much food and how many perches a tile gives, and their totals, which are compared with a
  plain model.
- Paths, volunteers and stars. A recorded season wins three stars on each field.
- The flight: that separate flocks become one cloud before any bird dives, that each bird ends at
  its perch, and that no two perches are at the same point.
- All that the page shows and does. Its tests read back the figures and some of the canvas's pixels,
  and try the keyboard, touch, double clicks, reloads, two tabs and a damaged save.

## The code

| In site/src | |
|-|-|
| rules/ | The game, as plain functions and types. Start with survey.stet and roosting.stet. |
| scene/ | The drawing. flight.stet plans the display, and murmuration.stet moves the birds. |
| game.stet | The state, and what the player can do to it. |
| The rest | The views, their words and their tests. |

The page uses Stet's look, icons, dialogs, toasts, tooltips, shortcuts, undo and data table. It
leaves out tabs, since choosing a tile shows no panel, and extra/zoomable, since the whole field and
its sky are always in view.
