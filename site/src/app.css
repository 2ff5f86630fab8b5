.game {
  display: grid;
  grid-template: minmax(10rem, 1fr) auto / minmax(0, 1fr);
  height: 100dvh;
}

.scene { position: relative }

/* The words in the sky lie over the canvas, and let the pointer through to it. */
.sky {
  position: relative;
  z-index: 1;
  padding: 1rem 1.25rem;
  color: var(--ink);
  pointer-events: none;
  transition: color 0.8s;
}

.sky:not(.at-day) { color: var(--cream) }

@variant small-sky {
  .sky { padding: 0.5rem 0.75rem }
}
