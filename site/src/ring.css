.ring {
  position: relative;
  width: 100%;
  max-width: max(22rem, 100dvh - 11rem);
  margin-inline: auto;
  container-type: inline-size;
  background: radial-gradient(closest-side, #6b55d033, transparent);
}

svg { display: block; width: 100%; overflow: visible }

/* At no openness both strands have the same color. */
.tune { color: color-mix(in oklab, var(--tune) var(--openness), var(--woven)) }
.decoys { color: color-mix(in oklab, var(--decoy) var(--openness), var(--woven)) }

.thread { fill: none; stroke: currentColor; stroke-width: 1.2; stroke-opacity: 0.5 }

.bead {
  fill: currentColor;
  stroke: currentColor;
  stroke-opacity: 0;
  stroke-width: 9;
  stroke-linejoin: round;
  transition: scale 0.7s ease-out, stroke-opacity 0.7s ease-out;
}

.bead.lit { scale: 2; stroke-opacity: 0.3; transition-duration: 0.03s }

.hub {
  position: absolute;
  inset: 0;
  display: grid;
  place-content: center;
  justify-items: center;
  pointer-events: none;
}

.hub > :global(*) { pointer-events: auto }

@media (prefers-reduced-motion: reduce) {
  .bead.lit { scale: 1 }
}
