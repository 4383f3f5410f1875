.set { max-width: 46rem; margin-inline: auto }

.summary h3 { margin: 0; font-size: 1.1rem }
.summary p { font-size: 0.875rem }
