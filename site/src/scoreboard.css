.scoreboard { max-width: 46rem; margin-inline: auto }
.total h3 { margin: 0; color: var(--muted-foreground); font-size: 1rem; font-weight: 400 }
.lead { color: var(--tune); font-size: 1.1rem }

.scoreboard :global(:is(div, table, tr, th, td)) { background: none }

/* A name wraps, so that the scores stay in view on a phone. */
.scoreboard :global(th) { white-space: normal; overflow-wrap: normal; vertical-align: bottom }
.scoreboard :global(td) { overflow-wrap: normal }
.scoreboard :global(td:first-child) { max-width: none; white-space: normal; overflow-wrap: anywhere }

@media (max-width: 28rem) {
  .scoreboard :global(:is(th, td)) { padding-inline: 0.3rem; font-size: 0.85rem }
}
