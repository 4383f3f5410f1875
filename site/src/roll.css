/* A scroll bar that came and went would move the piano. */
.roll {
  position: relative;
  display: flex;
  overflow-x: scroll;
  scrollbar-color: var(--input) transparent;
  scrollbar-width: thin;
  padding-inline: 0.5rem;
  border-radius: 10px;
  background: var(--background);
  outline: none;
}

p { margin: auto }

/* This has room for two octaves, at the 6px to a semitone that roll.stet uses. */
.column, #cursor { flex: none; height: 184px }

.column {
  position: relative;
  width: calc(var(--length) * 1.75rem);
  min-width: 0;
  padding: 0;
  border-right: 1px solid #ffffff0d;
  border-radius: 0;
  outline-offset: -2px;
}

.column[aria-pressed="true"] { background: #ffffff12 }
#cursor { width: 2px; margin-inline: -1px; background: var(--foreground) }

.note {
  position: absolute;
  inset-inline: 1px;
  margin-bottom: 8px;
  border-radius: 7px;
  background: var(--tune);
  color: var(--primary-foreground);
  font-size: 0.7rem;
  font-weight: 600;
  line-height: 24px;
  text-align: center;
  white-space: nowrap;
  cursor: ns-resize;
  touch-action: pan-x;
}

.sounding .note { background: white; box-shadow: 0 0 1rem var(--tune) }
