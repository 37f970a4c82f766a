.touch-up, .hint { margin: 0.5rem 0 0; }
.touch-up { display: flex; flex-wrap: wrap; gap: 0.5rem 1rem; align-items: center; justify-content: space-between; }
.touch-up p { margin: 0; }
strong { color: var(--gold); font: 1.2rem var(--font-heading); }
.buttons { display: flex; flex-wrap: wrap; gap: 0.4rem; }

@media (max-width: 48rem), (pointer: coarse) {
  .buttons button { min-height: 2.75rem; }
}

@media (max-width: 48rem) {
  .buttons { display: grid; grid-template-columns: repeat(6, minmax(0, 1fr)); width: 100%; }
  .buttons button { grid-column: span 3; padding-inline: 0.25rem; }
  .buttons button:nth-child(n + 7) { grid-column: span 2; }
}
