.flocks { display: grid; grid-template-columns: repeat(8, 1fr); gap: 0.3em; padding: 0.3em 0 0; list-style: none }
.flocks li { display: grid; justify-items: center; margin: 0; padding: 0.3em 0.5em; border-radius: 0.5rem; background: rgb(16 20 50 / 0.45); line-height: 1.3 }
.flocks strong { color: var(--ice) }

@media (width < 44rem), (height < 30rem) {
  .flocks { font-size: 0.75rem }
}

@media (width < 35rem) {
  .flocks { grid-template-columns: repeat(4, 1fr) }
}
