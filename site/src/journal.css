.flock { display: inline-grid; grid-template-columns: 2.8rem 7rem; gap: 0.5rem; align-items: center }
.flock strong { text-align: end }
.flock span { height: 0.5rem; border-radius: 1rem; background: var(--gold) }

@media (width < 44rem) {
  .flock { grid-template-columns: 2.8rem }
}
