.outlook {
  display: flex;
  flex-wrap: wrap;
  gap: 0 1.25rem;
  align-items: center;
  justify-content: center;
  padding: 0.35rem 0.5rem;
  background: #262c48;
  color: var(--cream);
  font-size: 0.88rem;
  line-height: 1.4;
}

ol { display: flex; gap: 0.8em; margin: 0; padding: 0; list-style: none }
li { display: flex; gap: 0.4em; align-items: center; margin: 0; white-space: nowrap }
.today { padding-inline: 0.6em; border-radius: 1rem; background: var(--ice); color: var(--night) }
.when { opacity: 0.75 }
.effect { margin: 0; color: var(--ice); text-align: center }

.weather { display: inline-flex; gap: 0.25em; align-items: center }
.weather :global(svg) { width: 1.1em; height: 1.1em }

@variant compact {
  .outlook { column-gap: 0.7rem; padding: 0.15rem 0.25rem; font-size: 0.72rem }
}

/* A phone on its side only has the height for one line. */
@variant low {
  @media (width < 40rem) {
    .outlook :global(svg) { display: none }
  }
}
