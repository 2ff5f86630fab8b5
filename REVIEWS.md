# Reviews

## 2027-01-08, of 7c7bdcd

Two bugs, both in phone-sized windows. Neither loses a save or miscounts a flock. A tile's number is
its row times 13 plus its column. The recorded seasons are in site/src/rules/samples.tests.

### Bugs

**1. In winter, sliding a finger to the next tile can lay a tile.**

- Input: on a touch screen of 320 by 568, play the recorded season at Long Meadow, press Stay for the
  winter, and choose Path. Put a finger on the middle of 57, slide it to the middle of 58, and lift it.
- Right answer: the line below the field tells of 58, and nothing is laid. README.md says "Sliding
  lays nothing", and How to play says to slide a finger to a tile to see what the weather has done.
- What it did: it laid a path on 58, the ringed starling's roost, and left 4 of the day's 5 tiles. In
  a flood that cost 1,980 perches. Sliding from 53 to 54 showed the preview for 54, and then laid the
  path on 53. Undo takes it back, if the player notices.
- Every slide of under 15 pixels that I tried laid a tile, and no longer one did. At this size, 54
  pairs of neighbors have their middles that close. It also happens from 53 to 54 at 360 by 640, and
  from the near part of 45 to the near part of 58 at 568 by 320 and 667 by 375. This was Chromium's
  emulated touch, and not a real phone.

**2. In a small window, a preview's labels cover each other, and read as other numbers.**

- Input: at 568 by 320, play the recorded season at Long Meadow, and stay for a winter that begins
  with a gale. Choose Pasture, and point at 58.
- Right answer: each tile's change can be read, on that tile. README.md says "Pointing at a tile shows
  what the move would change", and this is one of its seven sizes.
- What it did: many of the bed's labels lose a digit or more, so that −120 and −180 look like "−12",
  "−18" or "−1". The two labels of 58 are pushed down over the next row, and its "+80" lies among
  other tiles. At 320 by 568 and 360 by 640, previews hide digits and minus signs too. The totals in
  the line below the field are right.

### For the owner to decide

- **On a phone, can she be pointed at before winter?** The ticket says that pointing at her tile adds
  "The ringed starling last slept here." In the first twelve days no such line is left after a tap or
  a slide, and a tap lays a tile on her roost. Nor is a preview left. The ring itself shows.
- **Should a damaged record be rebuilt from the season that's kept?** I damaged just Long Meadow's
  record, in a save whose marsh had reached 3,780. The notice showed, and the card said "Your best is
  0 starlings." Starting at Six Oaks then said "Your best flocks are kept", and the 3,780 was gone.
- **Is it all right that a save that's cut short loses every record?** With its last 30 characters
  gone, the page gave its notice and opened as new. README.md says so.
- **Is it all right that two tabs can lose a move without a word?** Made to move in the same
  millisecond, they kept one move of the two in 20 tries of 20, and then agreed. README.md says so,
  and one person could hardly do it.

### What I tried, and found sound

All of it was in Chromium, on the page that `stet run` serves.

- The three recorded seasons, and two winters on each with random moves round her roost. On all 84
  evenings the food, perches, flock, volunteers, her tile and her line matched a model that I wrote
  from README.md. So did the figures for a hand-made marsh of 4,800 birds.
- Those 84 nights in the seven sizes, and nine of them in 15 other sizes: no word or star is over the
  field. A season's journal has to be scrolled sideways at 320 wide.
- Her ring, sampled through four whole dusks. It always showed, and ended where a reload puts it.
- A tap on every tile that can take a path at 320 by 568, double clicks and double taps on the
  buttons and cards, a held Enter, clicks outside dialogs, sorting the journal, and a whole day's Undo.
- Two tabs that take turns or answer the same question, a frozen tab, Back after another tab's moves,
  full and blocked storage, and five kinds of damage to a save.

### What the proofs let through

I planted four slips together in a scratch copy, and `stet prove` still proved all 150 claims. None is
in the program, and README.md now says where those proofs stop.

- `Season.winter_total` gave half the total, so half was kept as the best winter.
- `game.save_over` wiped the save, records and all, when a tab had missed another's move.
- `game.start` replaced the latest season, and not the one that the player was asked about.
- `game.lay` also ended a winter's day, which lost its unlaid tiles without asking.
