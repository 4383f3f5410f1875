.piano { display: grid; grid-template-columns: 7fr 8fr; row-gap: 0.5rem }
.octave { display: flex; height: 8.5rem; isolation: isolate }

button {
  flex: 1 1 0;
  display: flex;
  flex-direction: column;
  align-items: center;
  justify-content: end;
  gap: 0.15rem;
  min-width: 0;
  height: 100%;
  padding: 0 0 0.4rem;
  border: 1px solid var(--card);
  border-radius: 0 0 7px 7px;
  background: #ece8fa;
  color: #3b3564;
  font-size: 0.75rem;

  /* If a pinch were allowed, fingers that overlap could be taken for one, and lose their notes. */
  touch-action: pan-x pan-y;

  /* A long press that selected a key's name would cancel its note. */
  -webkit-user-select: none;
  user-select: none;
}

button:hover { background: white }

/* A black key takes no room of its own, and lies over its neighbors. */
button.black { flex: none; z-index: 1; width: 9%; height: 58%; margin-inline: -4.5%; background: #17142f; color: #b0a9d2 }
button.black:hover { background: #332d63 }
button:active, button.black:active { background: var(--tune) }
button:focus-visible { outline: 3px solid #8b6bf0; outline-offset: -4px }

.letter { width: 1.15rem; border: 1px solid #857eb3; border-radius: 4px; font-size: 0.65rem; line-height: 1rem; text-align: center }
.letter:empty { display: none }

@media (max-width: 40rem) {
  .piano { grid-template-columns: 1fr }
  .octave { height: 6rem }
  .letter { display: none }
}
