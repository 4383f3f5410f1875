.set { max-width: 46rem; margin-inline: auto }

.entry { display: flex; flex: 1; flex-wrap: wrap; align-items: center; gap: 0.4rem 1rem; min-width: 0; padding-block: 0.5rem }
.actions { display: flex; gap: 0.25rem }

.summary { flex: 1 1 16rem }
.summary h3 { margin: 0; font-size: 1.1rem }
.summary p { font-size: 0.875rem }
