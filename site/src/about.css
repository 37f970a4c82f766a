footer { --gap: 1.25rem 2.5rem; margin-top: 1.5rem; }
h2 { margin-bottom: 0.3rem; color: var(--gold); font-size: 1.15rem; font-style: italic; }
