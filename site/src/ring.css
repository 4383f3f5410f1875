.ring {
  position: relative;
  width: 100%;
  max-width: max(22rem, 100dvh - 11rem);
  margin-inline: auto;
  container-type: inline-size;
  background: radial-gradient(closest-side, #6b55d033, transparent);
}

svg { display: block; width: 100%; overflow: visible }

/* At no openness both strands have the same color. */
.tune { color: color-mix(in oklab, var(--tune) var(--openness), var(--woven)) }
.decoys { color: color-mix(in oklab, var(--decoy) var(--openness), var(--woven)) }

.thread { fill: none; stroke: currentColor; stroke-width: 1.2; stroke-opacity: 0.5 }

.bead {
  fill: currentColor;
  stroke: currentColor;
  stroke-opacity: 0;
  stroke-width: 9;
  stroke-linejoin: round;
  transition: scale 0.7s ease-out, stroke-opacity 0.7s ease-out;
}

.bead.lit { scale: 2; stroke-opacity: 0.3; transition-duration: 0.03s }

.hub {
  position: absolute;
  inset: 0 0 auto;
  aspect-ratio: 700 / 670;
  display: grid;
  place-content: center;
  justify-items: center;
  pointer-events: none;
}

.hub > :global(*) { pointer-events: auto }

/* A small ring has no room inside, so this goes under the lowest place that a lit bead can reach. */
.from-the-top { display: grid; justify-content: center; height: 2.5rem; margin-top: 2cqw }
.from-the-top button { height: 100%; border: 1px solid var(--input); border-radius: 99px }

/* In a large one it fits between a round's big button and the nearest that a bead can come. */
@container (min-width: 34rem) {
  .hub > :global(.buzzer) { width: 22cqw; height: 22cqw; font-size: 3.7cqw }
  .from-the-top { position: absolute; inset: calc(50% + 12.6cqw) 0 auto; height: 4.5cqw; margin: 0 }
  .from-the-top button { width: 16.4cqw; min-height: 0; padding: 0; font-size: 2.1cqw }
}

@media (prefers-reduced-motion: reduce) {
  .bead.lit { scale: 1 }
}
