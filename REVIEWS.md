# Reviews

Bugs 1 to 3 have since been fixed, and the owner has answered the questions. README.md says what
holds now.

## 2027-01-08, of 7c7bdcd

Two bugs, both in phone-sized windows. Neither loses a save or miscounts a flock. A tile's number is
its row times 13 plus its column. The recorded seasons are in site/src/rules/samples.tests.

### Bugs

**1. In winter, sliding a finger to the next tile can lay a tile.**

- Input: on a touch screen of 320 by 568, play the recorded season at Long Meadow, press Stay for the
  winter, and choose Path. Put a finger on the middle of 57, slide it to the middle of 58, and lift it.
- Right answer: the line below the field tells of 58, and nothing is laid. README.md says "Sliding
  lays nothing", and How to play says to slide a finger to a tile to see what the weather has done.
- What it did: it laid a path on 58, the ringed starling's roost, and left 4 of the day's 5 tiles. In
  a flood that cost 1,980 perches. Sliding from 53 to 54 showed the preview for 54, and then laid the
  path on 53. Undo takes it back, if the player notices.
- Every slide of under 15 pixels that I tried laid a tile, and no longer one did. At this size, 54
  pairs of neighbors have their middles that close. It also happens from 53 to 54 at 360 by 640, and
  from the near part of 45 to the near part of 58 at 568 by 320 and 667 by 375. This was Chromium's
  emulated touch, and not a real phone.

**2. In a small window, a preview's labels cover each other, and read as other numbers.**

- Input: at 568 by 320, play the recorded season at Long Meadow, and stay for a winter that begins
  with a gale. Choose Pasture, and point at 58.
- Right answer: each tile's change can be read, on that tile. README.md says "Pointing at a tile shows
  what the move would change", and this is one of its seven sizes.
- What it did: many of the bed's labels lose a digit or more, so that −120 and −180 look like "−12",
  "−18" or "−1". The two labels of 58 are pushed down over the next row, and its "+80" lies among
  other tiles. At 320 by 568 and 360 by 640, previews hide digits and minus signs too. The totals in
  the line below the field are right.

### For the owner to decide

- **On a phone, can she be pointed at before winter?** The ticket says that pointing at her tile adds
  "The ringed starling last slept here." In the first twelve days no such line is left after a tap or
  a slide, and a tap lays a tile on her roost. Nor is a preview left. The ring itself shows.
- **Should a damaged record be rebuilt from the season that's kept?** I damaged just Long Meadow's
  record, in a save whose marsh had reached 3,780. The notice showed, and the card said "Your best is
  0 starlings." Starting at Six Oaks then said "Your best flocks are kept", and the 3,780 was gone.
- **Is it all right that a save that's cut short loses every record?** With its last 30 characters
  gone, the page gave its notice and opened as new. README.md says so.
- **Is it all right that two tabs can lose a move without a word?** Made to move in the same
  millisecond, they kept one move of the two in 20 tries of 20, and then agreed. README.md says so,
  and one person could hardly do it.

### What I tried, and found sound

All of it was in Chromium, on the page that `stet run` serves.

- The three recorded seasons, and two winters on each with random moves round her roost. On all 84
  evenings the food, perches, flock, volunteers, her tile and her line matched a model that I wrote
  from README.md. So did the figures for a hand-made marsh of 4,800 birds.
- Those 84 nights in the seven sizes, and nine of them in 15 other sizes: no word or star is over the
  field. A season's journal has to be scrolled sideways at 320 wide.
- Her ring, sampled through four whole dusks. It always showed, and ended where a reload puts it.
- A tap on every tile that can take a path at 320 by 568, double clicks and double taps on the
  buttons and cards, a held Enter, clicks outside dialogs, sorting the journal, and a whole day's Undo.
- Two tabs that take turns or answer the same question, a frozen tab, Back after another tab's moves,
  full and blocked storage, and five kinds of damage to a save.

### What the proofs let through

I planted four slips together in a scratch copy, and `stet prove` still proved all 150 claims. None is
in the program, and README.md now says where those proofs stop.

- `Season.winter_total` gave half the total, so half was kept as the best winter.
- `game.save_over` wiped the save, records and all, when a tab had missed another's move.
- `game.start` replaced the latest season, and not the one that the player was asked about.
- `game.lay` also ended a winter's day, which lost its unlaid tiles without asking.

## 2027-01-08, of aa1e4ac

A second look at the same code, where the review above didn't go. One new bug, which loses no save
and miscounts no flock. I didn't try the two above again, or check what README.md calls proved.

### Bugs

**3. After the browser resets its graphics, the field turns to water, and the reeds stay invisible.**

- Input: at 960 by 600, play the first eleven recorded days at Long Meadow, and press Next morning.
  Then make Chromium restart its GPU process, as a graphics driver's reset can. I sent the DevTools
  command `Browser.crashGpuProcess`. The canvas gets `contextlost`, and then `contextrestored`.
- Right answer: the marsh is drawn as it was. The browser has given the canvas back, and the page
  goes on drawing on it. README.md says that every starling "comes down on a reed".
- What it did: all the land and every reed vanished, with no notice. The oaks, sheep, watchers and
  labels stood on what looked like one lake, and waiting 30 seconds didn't help. Laying a tile brought
  the ground back, but no reeds. That night all 3,780 starlings slept in the air over bare ground.
  Going to Choose a field and back didn't bring the reeds back either. A reload did, and so did
  resizing the window.
- The figures and the save stayed right. I forced the reset each time, and can't say how often a
  player would meet one.

### For the owner to decide

- **Should holding a finger on a winter's tile lay it?** Held on 58 for a second and a half, it shows
  what a path would cost, and lifting it lays the path. So a player who presses to read a tile spends
  one. Undo takes it back. This was emulated touch, and a real phone may differ.
- **Should the page work in high contrast, and with very large text?** With forced colors, the four
  buttons in the top corner are white on a pale sky by day in a dark theme, and black on the night
  sky in a light one. With the browser's font at 24 pixels, a winter at 360 by 640 has its forecast
  over the field, and has to be scrolled sideways for Path and Watch the dusk. At 20 pixels it fits.
- **Should damage to just her tile cost the marsh?** With her tile changed to 117 in a fifth night's
  save, the page gave its notice and set the whole season aside. The record was kept. README.md says so.

### What I tried, and found sound

All of it was in Chromium, on the site that `stet build` makes.

- All 36 recorded dusks, at 568 by 320 and 320 by 568, four times in each second of the display: no
  bird or ring left the canvas. On a far roost, her ring is clear of the eighth night's words in all
  seven sizes.
- Saves made by the real build from before the ring (1f1c34c), on a fifth night, a twelfth and a
  winter's first. Each opened with no notice, and she joined the next flock.
- A whole winter by keyboard alone, shortcuts over each dialog, Caps Lock, the number pad, and held D
  and Space. On an emulated French keyboard 1 to 4 need Shift, and on a Russian one D does nothing.
- Mouse drags on and off the field, the right and middle buttons, quick taps on neighboring tiles and
  on Undo, a tap after a pinch zoom, and double clicks on a dialog's buttons, over the field.
- Two tabs on one damaged save, a save that's cleared or damaged under open tabs, a season replaced
  under another tab's dusk and journal, unknown fields in a save, and nine odd saves such as `null`.
- Windows from 1 by 1 to 3,840 by 2,160, and resizing and zooming during a dusk. A hint of 137
  characters fits all seven sizes, and so do cards with three best winters. The title screen's memory
  levelled off at about 4 MB in two minutes.
