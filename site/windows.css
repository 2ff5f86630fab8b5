/* The kinds of window. A part's own sheet says what changes in one, with `@variant narrow { … }`.
   Where just one part runs out of room, its sheet gives that width in a plain @media.

   A window can be of several kinds. The sizes in brackets are those that layout.tests tries. */

/* By width. Each of these is also of the kinds above it. */

/* Less than a laptop's. [All but 960×600] */
@custom-variant compact (@media (width < 60rem));

/* A phone's, either way up. [320×568, 360×640, 568×320, 667×375] */
@custom-variant narrow (@media (width < 44rem));

/* [320×568, 360×640] */
@custom-variant upright-phone (@media (width < 35rem));

/* By height. A low window is also short. */

/* [All but 360×640 and 704×900] */
@custom-variant short (@media (height < 38rem));

/* [568×320, 667×375, 740×360] */
@custom-variant low (@media (height < 30rem));

/* By shape. Every window is either stacked or spread. */

/* The banner is above the sky's words, and the fields' cards are in a column. [320×568, 360×640] */
@custom-variant stacked {
  @media (width < 35rem), (width < 44rem) and (height >= 30rem) { @slot; }
}

/* The banner is in the corners, beside the sky's words, and the cards are in a row. [The rest] */
@custom-variant spread {
  @media (width >= 44rem), (width >= 35rem) and (height < 30rem) { @slot; }
}

/* Spread, though it's narrow. [568×320, 667×375] */
@custom-variant sideways-phone (@media (35rem <= width < 44rem) and (height < 30rem));

/* By the room in the sky. Its words have to end above the horizon, or they'd hide the field, so
   they close up in these. The view tilts up at night, which makes more room, and a winter's outlook
   takes some away. A window is tall from 44rem. */

/* Narrow or short. [All but 704×900] */
@custom-variant small-sky {
  @media (width < 44rem), (height < 38rem) { @slot; }
}

/* Narrow and not tall, or shorter than short. [All but 704×900 and 960×600] */
@custom-variant small-night-sky {
  @media (width < 44rem) and (height < 44rem), (height < 36rem) { @slot; }
}

/* Narrow, or not tall. [All but 704×900] */
@custom-variant small-winter-sky {
  @media (width < 44rem), (height < 44rem) { @slot; }
}

/* Narrow and not tall, or short. [All but 704×900] */
@custom-variant tiny-winter-sky {
  @media (width < 44rem) and (height < 44rem), (height < 38rem) { @slot; }
}

/* The moon is drawn on the canvas, where no style can move it. src/scene/moon.stet has its own
   copies of the sizes of upright-phone, narrow and low, and says which gaps it needs the banner and
   the night's report to leave. */
