@import "stet/look";

@palette { color: #e9b457; gray: cool }

:root {
  --font-heading: "Iowan Old Style", "Palatino Linotype", Palatino, Georgia, serif;
  --radius: 0.7rem;
}

.game {
  display: grid;
  grid-template: minmax(16rem, 1fr) auto / minmax(0, 1fr);
  height: 100dvh;
}

.scene { position: relative }

canvas {
  position: absolute;
  inset: 0;
  width: 100%;
  height: 100%;
}
