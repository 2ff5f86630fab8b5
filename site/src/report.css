/* The moon sits in a gap that these words leave, as scene/moon.stet describes. */
.bulletin { padding-top: 5vh }

.flocks { display: grid; grid-template-columns: repeat(8, 1fr); gap: 0.3em; margin-top: 0.75rem; padding: 0; list-style: none }
.flocks li { display: grid; justify-items: center; margin: 0; padding: 0.3em 0.5em; border-radius: 0.5rem; background: rgb(16 20 50 / 0.45); line-height: 1.3 }
.flocks strong { color: var(--ice) }

.closing, .score-in-stars { display: grid; gap: inherit; justify-items: center }
.ringed { color: #a8fff7; font-size: 0.88rem; text-shadow: 0 0 0.2em var(--night), 0 0 0.4em var(--night) }
.award { padding-top: 0.8rem; font-size: 2.2rem }
.award :global(svg) { width: 1em; height: 1em }

@variant small-sky {
  .advice { font-size: 0.92rem }
  .flocks { font-size: 0.75rem }
}

@variant small-night-sky {
  .bulletin { gap: 0.15rem; padding-top: 0; line-height: 1.2 }
  .advice, .ringed { font-size: 0.82rem }
  .score-in-stars { display: flex; gap: 0.5rem; align-items: center; font-size: 0.82rem }
  .score-in-stars .award { display: flex; padding: 0; font-size: 1.4rem }
}

@variant small-winter-sky {
  :global(.wintry) .bulletin { gap: 0.15rem; padding-top: 0 }
  .score-in-snowflakes { display: flex; gap: 0.5rem; align-items: center; font-size: 0.82rem }
  .score-in-snowflakes .award { display: flex; padding: 0; font-size: 1.2rem }
}

@variant tiny-winter-sky {
  :global(.wintry) .bulletin { gap: 0.1rem; line-height: 1.2 }
  :global(.wintry) h2 { font-size: 1.25rem }
  :global(.wintry) .advice { font-size: 0.82rem }
}

@variant upright-phone {
  /* The report is right below the banner here, so it keeps a small gap from it, even in winter. */
  .bulletin, :global(.wintry) .bulletin { padding-top: 0.75rem }
  .flocks { grid-template-columns: repeat(4, 1fr); margin-block: 0.25rem }
}

/* There's no height for another line. */
@variant low {
  .closing { display: flex; flex-wrap: wrap; column-gap: 1rem; align-items: center; justify-content: center }
}
