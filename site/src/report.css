.flocks { display: grid; grid-template-columns: repeat(8, 1fr); gap: 0.3em; margin-top: 0.75rem; padding: 0; list-style: none }
.flocks li { display: grid; justify-items: center; margin: 0; padding: 0.3em 0.5em; border-radius: 0.5rem; background: rgb(16 20 50 / 0.45); line-height: 1.3 }
.flocks strong { color: var(--ice) }

.closing, .score-in-stars { display: grid; gap: inherit; justify-items: center }
.ringed { color: #a8fff7; font-size: 0.88rem; text-shadow: 0 0 0.2em var(--night), 0 0 0.4em var(--night) }

@media (width < 44rem) and (height < 44rem), (height < 36rem) {
  .ringed { font-size: 0.82rem }
  .score-in-stars { display: flex; gap: 0.5rem; align-items: center; font-size: 0.82rem }
  .score-in-stars .award { display: flex; padding: 0; font-size: 1.4rem }
}

@media (width < 44rem), (height < 44rem) {
  .score-in-snowflakes { display: flex; gap: 0.5rem; align-items: center; font-size: 0.82rem }
  .score-in-snowflakes .award { display: flex; padding: 0; font-size: 1.2rem }
}

@media (width < 44rem), (height < 38rem) {
  .flocks { font-size: 0.75rem }
}

@media (width < 35rem) {
  .flocks { grid-template-columns: repeat(4, 1fr); margin-block: 0.25rem }
}

/* A phone on its side has no height for another line. */
@media (height < 30rem) {
  .closing { display: flex; flex-wrap: wrap; column-gap: 1rem; align-items: center; justify-content: center }
}
