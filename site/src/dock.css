/* The rows have fixed heights, so that the marsh never moves under the pointer. */
.dock {
  display: grid;
  grid-template: "hint hint hint" 1.4rem "left pieces actions" 3.1rem / 1fr auto 1fr;
  gap: 0.45rem 1rem;
  align-items: center;
  padding: 0.55rem 1.25rem 0.8rem;
  background: var(--night);
  color: var(--cream);
}

p { margin: 0 }

.remarks { grid-area: hint; display: flex; gap: 0.75rem; align-items: center; justify-content: center }
.hint, .refusal { font-size: 0.88rem; line-height: 1.25; text-align: center }
.hint { grid-area: hint; opacity: 0.85 }
.refusal { flex: none; max-width: 100%; padding: 0.1rem 0.7rem; border-radius: var(--radius); background: var(--cream); color: var(--night) }
.tiles-left { grid-area: left; display: grid; gap: 0.25rem; font-size: 0.85rem }
.landed, .again { grid-area: left; justify-self: start; font-variant-numeric: tabular-nums }
.pieces { grid-area: pieces; display: flex; gap: 0.5rem; justify-content: center }
.actions { grid-area: actions; display: flex; gap: 0.5rem; justify-content: end }
.actions button { height: 2.75rem; white-space: nowrap }

.hexagon {
  display: grid;
  place-items: center;
  aspect-ratio: 0.866;
  clip-path: polygon(50% 0, 100% 25%, 100% 75%, 50% 100%, 0 75%, 0 25%);
}

/* The pips shrink, or eight of them would push the dusk's button off a touch screen. */
.tiles-left, .pips { min-width: 0 }
.pips { display: flex; gap: 0.2rem }
.pips span { width: 0.9rem; background: var(--gold); transition: background 0.3s }
.pips .spent { background: rgb(255 255 255 / 0.15) }

.piece { height: 3.1rem; padding-inline: 0.7rem 1rem; border: 2px solid transparent; background: rgb(255 255 255 / 0.06) }
.piece:hover { background: rgb(255 255 255 / 0.13) }
.piece[aria-pressed="true"] { border-color: var(--gold); background: rgb(233 180 87 / 0.16); color: inherit }
.piece .hexagon { flex: none; width: 1.8rem; color: var(--night) }
.reeds { background: #e2bd66 }
.water { background: #86b9d3 }
.pasture { background: #97c162 }
.path { background: #e0d0a8 }

@variant compact {
  .refusal + .hint { display: none }
  .piece { flex: 1; flex-direction: column; gap: 0; padding: 0 0.7rem; font-size: 0.78rem }
  .piece .hexagon { width: 1.4rem }
}

@variant narrow {
  .dock {
    grid-template: "hint hint" 2.2rem "pieces pieces" 3.1rem "left actions" 2.75rem / 1fr auto;
    column-gap: 0.25rem;
    padding-inline: 0.7rem;
  }

  .hint, .refusal, .tiles-left { font-size: 0.8rem }
  .hint.long { font-size: 0.75rem; line-height: 1.05 }
  .pips span { width: 0.65rem }
  .actions { gap: 0.1rem }
}

/* The smallest phones have no room for these icons beside the count of tiles. */
@media (width < 22rem) {
  .actions :global(svg) { display: none }
}

/* A phone on its side has no height for a third row. */
@variant sideways-phone {
  .dock { grid-template: "hint hint hint" 1.1rem "left pieces actions" 3.1rem / 1fr auto 1fr; padding-block: 0.3rem }
  .pieces { gap: 0.2rem }
  .piece { padding-inline: 0.3rem }
  .actions :global(svg) { display: none }
}

/* An upright phone has no room for the last night's three buttons in one row. */
@variant upright-phone {
  .dock:has(.leave) .again { grid-area: pieces; justify-self: center }
  .actions:has(.leave) { grid-column: 1 / -1; justify-content: space-between }
}
