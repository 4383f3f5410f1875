.write { display: grid; grid-template-columns: minmax(0, 1fr); gap: 0.9rem }

.songs { display: flex; gap: 0.4rem; overflow-x: auto; padding: 4px; margin: -4px }
.songs button { flex: none; border-radius: 1rem; font-size: 0.8rem }
.songs [aria-pressed="true"] { color: var(--tune) }

.details { display: flex; flex-wrap: wrap; align-items: end; gap: 1rem 2rem }
.details label { flex: 1 1 16rem }
