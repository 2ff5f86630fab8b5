/* What several parts share, in every window. Each part's own styles are beside it in src/. */
@import "stet/look";

/* This is only here for `@variant`, which names the kinds of window. It adds no classes. */
@import "tailwindcss/utilities" source(none);
@import "./windows.css";

@palette { color: #e9b457; gray: cool }

:root {
  --font-heading: "Iowan Old Style", "Palatino Linotype", Palatino, Georgia, serif;
  --radius: 0.7rem;
  --night: #191c30;
  --ink: #1c2b3a;
  --cream: #f6eedc;
  --gold: #e9b457;
  --ice: #c9e6f5;
}

h1, h2 { font-family: var(--font-heading) }

/* A bulletin is the words in the middle of the sky: the forecast by day, and the report at night. */
.bulletin, .bulletin * { margin: 0 }

.bulletin {
  display: grid;
  justify-items: center;
  gap: 0.3rem;
  text-align: center;
  animation: appear 0.8s both;
}

.bulletin h2 { font-size: clamp(1.5rem, 5vmin, 2.6rem); font-weight: 500; line-height: 1.1 }
.eyebrow { font-size: 0.72rem; letter-spacing: 0.18em; text-transform: uppercase }
.advice { font: italic 1.05rem / 1.25 var(--font-heading) }

dialog { --popover: var(--night); background: var(--night); pointer-events: auto }
dialog h2 { font-size: 1.6rem; font-weight: 500; outline: none }
dialog.roomy { width: min(38rem, 100vw - 1.5rem) }
dialog.roomy > .primary { margin-top: 1rem }

.toasts { --popover: var(--night); --toasts-inset: 4rem 1rem auto auto }

@keyframes appear {
  from { opacity: 0 }
}
