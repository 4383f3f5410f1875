.shelf { max-width: 30rem }
h3 { margin: 0 0 0.3rem; font-size: 1rem }

/* A long shelf scrolls by itself, so that the editor stays near the tune that's pressed. */
ul { max-height: 13.75rem; margin: 0; padding: 0; overflow-y: auto; list-style: none }
li { display: flex; align-items: center; gap: 0.4rem; padding: 2px; border-top: 1px solid var(--border) }

.shelved { flex: 1; justify-content: space-between; min-width: 0; height: auto; text-align: start; white-space: normal }
.shelved span { overflow-wrap: anywhere }
.shelved small { flex: none }
.shelved[aria-pressed="true"] { color: var(--tune) }
