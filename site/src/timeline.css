.lane { display: grid; grid-template-columns: auto 1fr; align-items: center }
label { font-weight: 600 }
.reading { justify-self: end; font-size: 0.875rem }
.reading:not(.muted) { color: var(--decoy) }

/* The slider's values lie between its thumbs, which are each 16px wide. */
svg { grid-column: 1 / -1; width: calc(100% - 32px); height: 1.6rem; margin: 0.4rem 16px -0.35rem }
polygon { fill: var(--decoy); fill-opacity: 0.3 }
line { stroke: var(--foreground); stroke-width: 2; vector-effect: non-scaling-stroke }

.span { grid-column: 1 / -1 }
