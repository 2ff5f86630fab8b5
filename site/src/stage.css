.stage, canvas {
  position: absolute;
  inset: 0;
  width: 100%;
  height: 100%;
}

/* A finger that slides over the field points at its tiles, and doesn't pan the page. */
:global(.at-day) + .stage, :global(.wintry) .stage { touch-action: pinch-zoom }

canvas:focus-visible { outline: 1px solid rgb(255 253 244 / 0.6); outline-offset: -1px }
