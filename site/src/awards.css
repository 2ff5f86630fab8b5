.awards { display: inline-flex; gap: 0.15em }
.awards span { display: flex }

.stars { color: var(--gold) }
.stars span:not(.earned) { opacity: 0.45 }
.stars .earned :global(svg) { fill: currentColor }

.snowflakes { color: var(--ice) }
.snowflakes span:not(.earned) { opacity: 0.28 }
.snowflakes .earned { color: white; filter: drop-shadow(0 0 0.15em #7cc8f5) }
