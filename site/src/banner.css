header { display: flex; justify-content: space-between; align-items: start }
h1 { font-size: 1.45rem; font-weight: 500; line-height: 1.2 }
p { font-size: 0.85rem }

.tools { display: flex; pointer-events: auto }
button { color: inherit }
button:hover { background: rgb(255 255 255 / 0.3) }
button:focus-visible { outline-color: currentColor }

/* On a wide screen the corners leave the middle of the sky to the forecast. */
@media (width >= 44rem), (width >= 35rem) and (height < 30rem) {
  header { position: absolute; inset: 1rem 1.25rem auto; z-index: 1 }
}

@media (width < 44rem) {
  h1 { font-size: 1.1rem }
  p { font-size: 0.72rem }
}

@media (width < 35rem), (width < 44rem) and (height >= 30rem) {
  .whereabouts { min-width: 0 }
  p { display: inline; white-space: nowrap }
  .goal::before { content: " · " }
}
