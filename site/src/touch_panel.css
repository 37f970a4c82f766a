.touch-up, .hint { margin: 0.5rem 0 0; }
.touch-up { display: flex; flex-wrap: wrap; gap: 0.5rem 1rem; align-items: center; justify-content: space-between; }
.touch-up p { margin: 0; }
strong { color: var(--gold); font: 1.2rem var(--font-heading); }
.buttons { display: flex; flex-wrap: wrap; gap: 0.4rem; }
