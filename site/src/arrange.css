.panel { gap: 0.9rem }

/* The caption takes no height, so that the button above it stays in the middle of the ring. */
.caption {
  display: flex;
  align-items: baseline;
  gap: 0.5rem;
  height: 0;
  translate: 0 1.5cqw;
  color: var(--muted-foreground);
  font-size: clamp(0.75rem, 2.6cqw, 1rem);
  font-variant-numeric: tabular-nums;
}

/* There's always room for the warning, or the panel would move a slider that's being dragged. */
.lap { font-size: 0.875rem }
.lap .warning { min-height: 2lh }
