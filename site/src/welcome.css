hgroup { padding: 1.5vmin; text-shadow: 0 1px 1.5rem rgb(40 36 90 / 0.6); animation: appear 1.5s both }
hgroup * { margin: 0 }
h1 { font-size: clamp(1.9rem, 4.4vw, 4rem); font-weight: 500; line-height: 1.15 }
h1 em { font-size: 0.65em }
hgroup p { color: inherit; font: 1.15rem / 1.35 var(--font-heading) }

nav {
  display: grid;
  grid-template-columns: repeat(3, minmax(0, 22rem));
  gap: 0.55rem 0.75rem;
  justify-content: center;
  padding: 0.6rem 1rem 1rem;
  background: var(--night);
  color: var(--cream);
}

nav > p { grid-column: 1 / -1; margin: 0; font-size: 0.88rem; text-align: center }

.site {
  display: grid;
  grid-template-columns: 1fr auto;
  align-content: start;
  align-items: center;
  gap: 0 0.5rem;
  padding: 0.6rem 0.9rem;
  border: 1px solid rgb(255 255 255 / 0.16);
  border-radius: var(--radius);
  background: rgb(255 255 255 / 0.06);
  text-align: start;
  transition: background 0.2s, border-color 0.2s;
}

.site:hover, .site.current { border-color: var(--gold); background: rgb(233 180 87 / 0.16) }
.site strong { font: 500 1.3rem var(--font-heading) }
.site small { grid-column: 1 / -1; color: inherit; font-size: 0.85rem; opacity: 0.8 }

.best-winter { display: flex; gap: 0.25rem; align-items: center; justify-content: space-between }

@variant stacked {
  nav { grid-template-columns: 1fr }
  .site { padding-block: 0.4rem }
}

@variant low {
  .site strong { font-size: 1rem }

  /* The cards close up to make room for a best winter. */
  nav:has(.best-winter) { gap: 0.25rem 0.4rem; padding: 0.3rem 0.5rem 0.5rem }
  nav:has(.best-winter) .site { padding: 0.3rem 0.5rem }
  nav:has(.best-winter) small { font-size: 0.75rem }
}
