@import "stet/look";

@palette { color: #e9b457; gray: cool }

:root {
  --font-heading: "Iowan Old Style", "Palatino Linotype", Palatino, Georgia, serif;
  --radius: 0.7rem;
  --night: #191c30;
  --ink: #1c2b3a;
  --cream: #f6eedc;
  --gold: #e9b457;
}

.game {
  display: grid;
  grid-template: minmax(16rem, 1fr) auto / minmax(0, 1fr);
  height: 100dvh;
}

.scene { position: relative }

canvas {
  position: absolute;
  inset: 0;
  width: 100%;
  height: 100%;
}

/* The words in the sky lie over the canvas, and let the pointer through to it. */
.sky {
  position: relative;
  z-index: 1;
  padding: 1rem 1.25rem;
  color: var(--ink);
  pointer-events: none;
}

.sky :is(h1, h2, p, dl, dt, dd, section) { margin: 0 }

h1, h2 { font-family: var(--font-heading) }

.toasts { --toasts-inset: 4rem 1rem auto auto }

@keyframes appear {
  from { opacity: 0 }
}
