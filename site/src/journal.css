.flock { display: inline-grid; grid-template-columns: minmax(0, 8rem) 2.8rem; gap: 0.5rem; align-items: center }
.roomy :global(:is(table, thead, tr, th, td)) { background: none }
.flock strong { text-align: end }
.flock span { height: 0.5rem; border-radius: 1rem; background: var(--gold) }
.winter-day, .weather { display: block; font-size: 0.75rem; line-height: 1.2; white-space: nowrap }
.weather { color: var(--ice) }

@variant narrow {
  .flock { grid-template-columns: 2.8rem }
  .flock span { display: none }
  .roomy { padding-inline: 0.75rem }
  .roomy :global(:is(th, td)) { padding-inline: 0.1rem }
}

/* Below this width the arrows go above the headings, so that sorting takes no more width. */
@media (width < 30rem) {
  dialog.roomy { width: calc(100vw - 0.75rem); max-width: none }
  .roomy :global(th) { padding-top: 0.9rem; font-size: 0.75rem }
  .roomy :global(td) { font-size: 0.875rem }
  .roomy :global(th button) { position: relative }
  .roomy :global(th :is(svg, small)) { position: absolute; top: -0.5rem; right: 0.35rem }
  .roomy :global(th small) { right: 1.3rem }
}
