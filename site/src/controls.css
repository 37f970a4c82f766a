.sliders { display: grid; grid-template-columns: repeat(3, minmax(0, 1fr)); gap: clamp(0.75rem, 3vw, 2rem); }
label { gap: 0.1rem 0.6rem; color: var(--muted-foreground); font-size: 0.82rem; font-weight: 400; }
input[type="range"] { width: 100%; min-width: 0; }
