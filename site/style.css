@import "stet/look";

@palette { color: #e8a838; gray: warm }

:root {
  --font-heading: "Iowan Old Style", "Palatino Linotype", Palatino, Georgia, serif;
  --gold: #f5b942;
  --gleam: #fff0c2;
  --panel: #21160e;
  --seam: #45301d;
  --radius: 10px;
}

html { background: #120c07; }
body { background: none; }

main {
  display: grid;
  grid-template-columns: minmax(0, 1fr);
  gap: 1rem;
  max-width: 78rem;
  margin-inline: auto;
  padding: 1.25rem clamp(0.75rem, 3vw, 2rem) 3rem;
  background: none;
  outline: none;
}

main > header { display: flex; flex-wrap: wrap; gap: 0.75rem 2rem; align-items: center; justify-content: space-between; }

h1 { font-size: clamp(1.6rem, 4vw, 2.1rem); font-weight: 400; }
h1 em { color: var(--gold); }
h2 { margin: 0; font-family: var(--font-heading); font-size: 1.2rem; font-weight: 400; }

.stage { display: grid; grid-template-columns: minmax(0, 5fr) minmax(0, 7fr); gap: 1rem; align-items: center; }

.heading { display: flex; flex-wrap: wrap; gap: 0.4rem 1rem; align-items: center; margin-bottom: 0.5rem; }

/* It shows wherever the page is scrolled to, and fits in the margin above the title. */
.sound-notice { position: fixed; inset: 0 0 auto; z-index: 1; margin: 0; }
.sound-notice span { display: block; background: var(--gold); color: #2a1806; font-size: 0.85rem; line-height: 1.25rem; text-align: center; }

/* In their usual corner, toasts would cover the Record button. */
@media (min-width: 48rem) {
  .toasts { --toasts-inset: 5rem 1rem auto auto; }
}

@media (max-width: 48rem) {
  .stage { grid-template-columns: minmax(0, 1fr); gap: 0.25rem; }

  /* At the foot of a phone, each touch-up's Undo would land on the buttons that are being pressed. */
  main:has(.roll button) .toasts { --toasts-inset: 0.5rem 0.5rem auto auto; }
}
