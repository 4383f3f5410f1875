.scoreboard { max-width: 46rem; margin-inline: auto }
.total h3 { margin: 0; color: var(--muted-foreground); font-size: 1rem; font-weight: 400 }
.lead { color: var(--tune); font-size: 1.1rem }
