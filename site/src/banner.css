header { display: flex; justify-content: space-between; align-items: start }
h1 { font-size: 1.45rem; font-weight: 500; line-height: 1.2 }
p { font-size: 0.85rem }

.tools { display: flex; pointer-events: auto }
button { color: inherit }
button:hover { background: rgb(255 255 255 / 0.3) }
button:focus-visible { outline-color: currentColor }

/* On a wide screen the corners leave the middle of the sky to the forecast. */
@media (width >= 44rem), (width >= 35rem) and (height < 30rem) {
  header { position: absolute; inset: 1rem 1.25rem auto; z-index: 1 }
}

@media (width < 44rem) {
  h1 { font-size: 1.1rem }
  p { font-size: 0.72rem }
}

@media (25rem <= width < 35rem), (25rem <= width < 44rem) and (height >= 30rem) {
  .whereabouts { min-width: 0 }
  p { display: inline; white-space: nowrap }
  .goal::before { content: " · " }
}

/* Beside the buttons, an upright phone has no room for the day and the goal on one line. */
@media (width < 25rem) {
  h1, p { line-height: 1.1 }
}

/* On a small phone's side, buttons as wide as a finger's would reach the forecast. */
@media (35rem <= width < 42rem) and (height < 30rem) and (pointer: coarse) {
  .tools { margin-inline-end: -1rem }
  button { width: 2.25rem; min-width: 0 }
}
