/* The night's report shows the balance too. */
.balance { display: block; width: min(21rem, 100%); font-size: 0.88rem }
.balance > div { display: grid; grid-template-columns: 3.8rem 1fr 3.8rem; gap: 0.6rem; align-items: center }
.balance dt { color: inherit; text-align: end }
.amount { font-weight: 700; text-align: start }
.food { --bar: #58962f }
.perches { --bar: #c98a1b }

.bar { position: relative; height: 0.6rem; border-radius: 1rem; background: rgb(255 255 255 / 0.4) }
.bar span { position: absolute; inset-block: 0; left: 0; border-radius: inherit; transition: width 0.35s }
.used { background: var(--bar) }
.spare { background: repeating-linear-gradient(-55deg, var(--bar) 0 2px, transparent 2px 5px) }

@variant small-sky {
  .bulletin { gap: 0.15rem }
  .eyebrow { display: none }
  h2::after { content: " tonight" }
  .advice { font-size: 0.92rem }
}

@variant low {
  .bulletin h2 { font-size: 1.25rem }
  .balance { width: min(17rem, 100%) }
  .advice { display: none }
}

@variant tiny-winter-sky {
  :global(.wintry) .bulletin { gap: 0.1rem; line-height: 1.2 }
  :global(.wintry) h2 { font-size: 1.25rem }
  :global(.wintry) .advice { font-size: 0.82rem }
}
