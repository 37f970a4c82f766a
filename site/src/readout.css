dl { display: grid; grid-template-columns: minmax(5.5rem, 1fr) 4fr; gap: 1rem; margin: 0; }
dt { color: var(--muted-foreground); font-size: 0.72rem; letter-spacing: 0.14em; text-transform: uppercase; }
dd { margin: 0; color: var(--muted-foreground); font-variant-numeric: lining-nums tabular-nums; }

.note { font-family: var(--font-heading); font-size: clamp(1.6rem, 4.5vw, 3rem); line-height: 1.15; white-space: nowrap; }
.note small { font: italic 0.9rem/1 var(--font-heading); text-shadow: none; }

#drone .note { color: #e58e76; }
.named .note { color: var(--gleam); text-shadow: 0 0 0.6em #f5b94288; }

/* There's always room for two lines, so that the sliders don't move under a finger. */
@media (max-width: 60rem) {
  dd:last-child { min-height: 2lh; font-size: 0.82rem; }
}
