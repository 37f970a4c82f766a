.sliders { display: grid; grid-template-columns: repeat(3, minmax(0, 1fr)); gap: clamp(0.75rem, 3vw, 2rem); }
label { gap: 0.1rem 0.6rem; color: var(--muted-foreground); font-size: 0.82rem; font-weight: 400; }
input[type="range"] { width: 100%; min-width: 0; margin: 0; }

.voice { --gap: 0.6rem 1rem; }
.volume { display: flex; align-items: center; width: 7.5rem; align-self: center; margin: 0; }

/* The value has room for two digits, so that the slider doesn't move under a finger. */
.softening { display: grid; grid-template-columns: max-content minmax(0, 15rem) 5.5ch; column-gap: 0.6rem; align-items: center; width: 100%; font-size: 0.82rem; }
.softening label { margin: 0; }
.softening input { height: 2.75rem; }
.softening span { text-align: end; white-space: nowrap; font-variant-numeric: tabular-nums; }

.hold[aria-pressed="true"] { background: var(--gleam); color: #2a1806; box-shadow: 0 0 0 3px #f5b94266, 0 0 1.6rem #f5b942aa; }

/* Any narrower, and toasts would cover it beside Volume, so it has a line of its own. */
@media (min-width: 66rem) {
  .softening { grid-template-columns: max-content 5.5ch; width: auto; }
  .softening input { grid-area: 2 / span 2; }
  .softening input, .volume { height: 2rem; align-self: end; }
}

@media (max-width: 30rem) {
  .voice { --gap: 0.4rem; width: 100%; }
  .segmented button { padding-inline: 0.45rem; }
  .volume { flex: 1 1 3.5rem; width: 0; min-width: 0; gap: 0.2rem; }
}
