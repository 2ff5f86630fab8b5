.flock { display: inline-grid; grid-template-columns: 8rem 2.8rem; gap: 0.5rem; align-items: center }
.roomy :global(:is(table, thead, tr, th, td)) { background: none }
.flock strong { text-align: end }
.flock span { height: 0.5rem; border-radius: 1rem; background: var(--gold) }
.winter-day, .weather { display: block; font-size: 0.75rem; line-height: 1.2; white-space: nowrap }
.weather { color: var(--ice) }

@media (width < 44rem) {
  .flock { grid-template-columns: 2.8rem }
  .flock span { display: none }
  .roomy { padding-inline: 0.75rem }
  .roomy :global(:is(th, td)) { padding-inline: 0.1rem }

  /* A winter's wider days take the room that's kept for the sorting arrows. */
  .roomy:has(.winter-day) :global(th:not([aria-sort$="ending"]) svg) { display: none }
}
