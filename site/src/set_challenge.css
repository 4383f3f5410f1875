.standing {
  display: flex;
  flex-wrap: wrap;
  align-items: baseline;
  gap: 0.25rem 1.5rem;
  margin: -0.75rem 0 1rem;
  color: var(--muted-foreground);
}

.place { color: var(--foreground); font: 1.4rem var(--font-heading); outline: none }
.standing b { color: var(--foreground); font-weight: 600; font-variant-numeric: tabular-nums }
.standing button { margin-inline-start: auto }
.unsaved { margin-bottom: 1rem }
