.cue {
  display: grid;
  grid-template: "name choices" "reading choices" "slider slider" / 1fr auto;
  align-items: center;
  column-gap: 0.75rem;
}

label { grid-area: name; font-weight: 600; font-size: 1rem }
.reading { grid-area: reading; color: var(--decoy); font-size: 0.875rem }
.segmented { grid-area: choices }
input { grid-area: slider; width: 100%; margin-top: 0.5rem }
