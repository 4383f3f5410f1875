.composer { gap: 0.7rem; padding: 1rem }
.tools { display: flex; flex-wrap: wrap; align-items: center; gap: 0.4rem }
output { min-width: 6.5rem; text-align: center }
p, output { font-size: 0.875rem }

.steady { position: relative; display: block }
.steady::before { content: attr(data-longest); visibility: hidden }
.steady > span { position: absolute; inset: 0; align-content: center }
output .steady { white-space: nowrap }
