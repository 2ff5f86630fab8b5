header { display: flex; justify-content: space-between; align-items: start }
h1 { font-size: 1.45rem; font-weight: 500; line-height: 1.2 }
p { font-size: 0.85rem }

.tools { display: flex; pointer-events: auto }
button { color: inherit }
button:hover { background: rgb(255 255 255 / 0.3) }
button:focus-visible { outline-color: currentColor }

/* On a wide screen the corners leave the middle of the sky to the forecast. */
@media (width >= 44rem) {
  header { position: absolute; inset: 1rem 1.25rem auto; z-index: 1 }
}

@media (width < 44rem) {
  h1 { font-size: 1.1rem }
  p { display: inline; font-size: 0.72rem }
  .goal::before { content: " · " }
}
