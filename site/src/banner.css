header { display: flex; justify-content: space-between; align-items: start }
h1 { font-size: 1.45rem; font-weight: 500; line-height: 1.2 }
p { font-size: 0.85rem }
h1, p { margin: 0 }

.tools { display: flex; pointer-events: auto }
button { color: inherit }
button:hover { background: rgb(255 255 255 / 0.3) }
button:focus-visible { outline-color: currentColor }

/* The corners leave the middle of the sky to the forecast. */
@variant spread {
  header { position: absolute; inset: 1rem 1.25rem auto; z-index: 1 }
}

@variant narrow {
  h1 { font-size: 1.1rem }
  p { font-size: 0.72rem }
}

/* The day and the goal share a line, if there's room for that beside the buttons. */
@variant stacked {
  @media (width >= 25rem) {
    .whereabouts { min-width: 0 }
    p { display: inline; white-space: nowrap }
    .goal::before { content: " · " }
  }

  @media (width < 25rem) {
    h1, p { line-height: 1.1 }
  }
}

/* On a small phone's side, buttons as wide as a finger's would reach the forecast. */
@variant sideways-phone {
  @media (width < 42rem) and (pointer: coarse) {
    .tools { margin-inline-end: -1rem }
    button { width: 2.25rem; min-width: 0 }
  }
}

/* A winter's outlook takes some of the height, so the banner closes up to stay in the sky. */
@variant short {
  :global(.wintry) header { top: 0.4rem }
  :global(.wintry) h1 { font-size: 1.1rem; line-height: 1.1 }
  :global(.wintry) p { line-height: 1.1 }
}
