@import "stet/look";

@palette { color: #f5c04a }

:root {
  color-scheme: dark;

  /* The tune is gold and its decoys are blue. Woven together, both are lilac. */
  --tune: #f5c04a;
  --decoy: #5ccbe0;
  --woven: #c3b5f5;

  /* On a screen the page is always dark, and these turn the palette's dark grays to indigo. */
  --background: light-dark(#fff, #13112a);
  --foreground: light-dark(#13112a, #f1eefc);
  --card: light-dark(#fff, #1c1939);
  --popover: light-dark(#fff, #252149);
  --muted: light-dark(#f7f5ff, #252149);
  --muted-foreground: light-dark(#4b4575, #b0a9d2);
  --secondary: light-dark(#f7f5ff, #292450);
  --accent: light-dark(#f7f5ff, #2d2858);
  --border: light-dark(#ddd8f0, #37325f);
  --input: light-dark(#6b6499, #857eb3);
  --primary: #f5c04a;
  --primary-foreground: #231a02;

  --radius: 10px;
  --font-size: 1rem;
  --font-heading: "Iowan Old Style", "Palatino Linotype", Palatino, Georgia, "Liberation Serif", serif;
}

main { max-width: 74rem; margin-inline: auto; padding: 1.25rem clamp(1rem, 3vw, 2rem) 2rem }

.masthead {
  display: flex;
  flex-wrap: wrap;
  align-items: baseline;
  justify-content: space-between;
  gap: 0 2rem;
  margin-bottom: 1.5rem;
}

h1 { font-size: 1.6rem; font-weight: 400 }
h1 em { color: var(--tune) }
h2 { font-family: var(--font-heading); font-size: 2rem; font-weight: 400; line-height: 1.15 }
p { margin: 0 }
hgroup p { margin-top: 0.5rem }

/* A stage has the ring on one side and a panel of controls on the other. */
.stage { display: grid; grid-template-columns: minmax(0, 1fr) 26rem; align-items: center; gap: 1rem 2.5rem }

.panel {
  display: grid;
  grid-template-columns: minmax(0, 1fr);
  gap: 1.25rem;
  padding: clamp(1rem, 3vw, 1.5rem);
  border: 1px solid var(--border);
  border-radius: 18px;
  background: var(--card);
  overflow-wrap: anywhere;
}

/* A round button sits in the middle of the ring, and is sized by it. */
.round { width: 17cqw; height: 17cqw; padding: 0; border-radius: 50% }
.round.primary { box-shadow: 0 0 3rem #f5c04a40 }
.round svg { width: 38%; height: 38%; fill: currentColor }
.buzzer { width: 26cqw; height: 26cqw; font-size: 4.2cqw; font-weight: 600; line-height: 1.15; white-space: normal }

.clock { font-size: 3.25rem; font-weight: 300; line-height: 1; font-variant-numeric: tabular-nums }

/* A toast may hold a link, which has no spaces to break at. A set's can be taller than the screen. */
[data-kind] { overflow-wrap: anywhere; max-height: 80dvh; overflow-y: auto; align-items: safe center }

/* A question may hold a tune's name, which needn't have any either. */
dialog.confirm { overflow-wrap: anywhere }
dialog.confirm h2 { font-size: 1.4rem }

.spread { justify-content: space-between }
.about { max-width: 44rem; margin: 1.25rem auto 0; font-size: 0.875rem; text-align: center; text-wrap: balance }

fieldset.bare { display: grid; gap: 1.25rem; margin: 0; padding: 0; border: 0 }
fieldset.bare:disabled { opacity: 0.5 }
.without-decoys .decoys { visibility: hidden }

@media (max-width: 56rem) {
  .stage { grid-template-columns: minmax(0, 1fr) }
}

/* All four tabs have to show on a phone. */
@media (max-width: 28rem) {
  .masthead [role="tablist"] { flex-wrap: wrap; justify-content: space-between; gap: 0 0.5rem; width: 100% }
  .masthead [role="tab"] { font-size: 0.85rem }
}

@media (max-height: 30rem) {
  [data-kind] { font-size: 0.75rem }
}
