.sliders { display: grid; grid-template-columns: repeat(3, minmax(0, 1fr)); gap: clamp(0.75rem, 3vw, 2rem); }
label { gap: 0.1rem 0.6rem; color: var(--muted-foreground); font-size: 0.82rem; font-weight: 400; }
input[type="range"] { width: 100%; min-width: 0; margin: 0; }

.voice { --gap: 0.6rem 1rem; }
.volume { display: flex; align-items: center; width: 7.5rem; align-self: center; margin: 0; }
.hold[aria-pressed="true"] { background: var(--gleam); color: #2a1806; box-shadow: 0 0 0 3px #f5b94266, 0 0 1.6rem #f5b942aa; }

@media (max-width: 30rem) {
  .voice { --gap: 0.4rem; width: 100%; }
  .segmented button { padding-inline: 0.45rem; }
  .volume { flex: 1 1 3.5rem; width: 0; min-width: 0; gap: 0.2rem; }
}
