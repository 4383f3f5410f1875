h2 { outline: none }
h2 small { display: block; margin-bottom: 0.25rem; font: 1rem var(--font-sans); letter-spacing: normal }
h2 em { color: var(--tune) }
h3 { margin-bottom: 0.5rem; color: var(--muted-foreground); font-size: 0.9rem; font-weight: 400; text-wrap: pretty }
.reading { color: var(--decoy) }
