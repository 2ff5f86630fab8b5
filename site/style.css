@import "stet/look";

@palette { color: #e9b457; gray: cool }

:root {
  --font-heading: "Iowan Old Style", "Palatino Linotype", Palatino, Georgia, serif;
  --radius: 0.7rem;
  --night: #191c30;
  --ink: #1c2b3a;
  --cream: #f6eedc;
  --gold: #e9b457;
  --ice: #c9e6f5;
}

.game {
  display: grid;
  grid-template: minmax(10rem, 1fr) auto / minmax(0, 1fr);
  height: 100dvh;
}

.scene { position: relative }

.stage, canvas {
  position: absolute;
  inset: 0;
  width: 100%;
  height: 100%;
}

/* A finger that slides over the field points at its tiles, and doesn't pan the page. */
.at-day + .stage, .wintry .stage { touch-action: pinch-zoom }

canvas:focus-visible { outline: 1px solid rgb(255 253 244 / 0.6); outline-offset: -1px }

/* The words in the sky lie over the canvas, and let the pointer through to it. */
.sky {
  position: relative;
  z-index: 1;
  padding: 1rem 1.25rem;
  color: var(--ink);
  pointer-events: none;
  transition: color 0.8s;
}

.sky:not(.at-day) { color: var(--cream) }
.bulletin, :is(.bulletin, .whereabouts, hgroup) * { margin: 0 }

h1, h2 { font-family: var(--font-heading) }

.bulletin {
  display: grid;
  justify-items: center;
  gap: 0.3rem;
  text-align: center;
  animation: appear 0.8s both;
}

.bulletin h2 { font-size: clamp(1.5rem, 5vmin, 2.6rem); font-weight: 500; line-height: 1.1 }

.at-night .bulletin { padding-top: 5vh }

.eyebrow { font-size: 0.72rem; letter-spacing: 0.18em; text-transform: uppercase }
.award { padding-top: 0.8rem; font-size: 2.2rem }
.award svg { width: 1em; height: 1em }
.advice { font: italic 1.05rem / 1.25 var(--font-heading) }

dialog { --popover: var(--night); background: var(--night); pointer-events: auto }
dialog h2 { font-size: 1.6rem; font-weight: 500; outline: none }
dialog.roomy { width: min(38rem, 100vw - 1.5rem) }
dialog.roomy > .primary { margin-top: 1rem }

.toasts { --popover: var(--night); --toasts-inset: 4rem 1rem auto auto }

@keyframes appear {
  from { opacity: 0 }
}

/* The forecast has to end above the horizon, so it shrinks with the sky. */
@media (width < 44rem), (height < 38rem) {
  .sky { padding: 0.5rem 0.75rem }
  .at-day .bulletin { gap: 0.15rem }
  .at-day .eyebrow { display: none }
  .at-day .bulletin h2::after { content: " tonight" }
  .advice { font-size: 0.92rem }
}

@media (height < 30rem) {
  .at-day .bulletin h2 { font-size: 1.25rem }
  .at-day .advice { display: none }
}

/* So does a night's report, or it would hide the roost. */
@media (width < 44rem) and (height < 44rem), (height < 36rem) {
  .at-night .bulletin { gap: 0.15rem; padding-top: 0; line-height: 1.2 }
  .at-night .advice { font-size: 0.82rem }
}

/* The outlook takes some of a small window's height, so a winter's sky has to be briefer still. */
@media (width < 44rem), (height < 44rem) {
  .wintry .at-night .bulletin { gap: 0.15rem; padding-top: 0 }
}

@media (width < 44rem) and (height < 44rem), (height < 38rem) {
  .wintry .sky .bulletin { gap: 0.1rem; line-height: 1.2 }
  .wintry .bulletin h2 { font-size: 1.25rem }
  .wintry .advice { font-size: 0.82rem }
}

@media (width < 35rem) {
  .scene .at-night .bulletin { padding-top: 0.75rem }
}

@media (height < 38rem) {
  .wintry .sky header { top: 0.4rem }
  .wintry .whereabouts * { line-height: 1.1 }
  .wintry .whereabouts h1 { font-size: 1.1rem }
}
