fieldset { display: flex; flex-flow: row wrap; align-items: center; gap: 0.5rem; min-width: 0; margin: 0; padding: 0; border: 0; }
.segmented { flex-wrap: wrap; max-width: 100%; height: auto; }
.repeat[aria-pressed="true"] { background: var(--seam); color: var(--gleam); }
.record { min-width: 6.5rem; }
.play { min-width: 5.5rem; border-color: #a87443; color: var(--gold); }

.roll {
  display: flex;
  height: 6.5rem;
  margin: 0;
  padding: 1.6rem 0.75rem 0.6rem;
  border: 1px solid var(--seam);
  border-radius: var(--radius);
  background: var(--panel);
  list-style: none;
}
.waiting { align-items: center; justify-content: center; padding-block: 0; color: #e58e76; }

li { position: relative; flex-basis: 0; min-width: 0; margin: 0; container-type: inline-size; }

/* The button reaches over the picture's padding, so that a note at its very top can be pressed. */
li button { position: absolute; inset: 0; width: 100%; min-width: 0; height: 100%; min-height: 0; padding: 0; border: 0; }
li button::before { content: ""; position: absolute; inset: -1.4rem 0 -0.4rem; border-radius: 4px; }
li button:hover::before { background: #f5b94214; }
li button[aria-pressed="true"]::before { background: #f5b94229; box-shadow: 0 0 0 2px var(--gold); }

li span {
  position: absolute;
  inset-inline: 0 1px;
  border-bottom: 4px solid #b98132;
  color: var(--muted-foreground);
  font-size: 0.66rem;
  text-align: center;
  white-space: nowrap;
}

.breath {
  position: absolute;
  inset: -1.1rem 1px 0 0;
  display: grid;
  place-content: center;
  overflow: hidden;
  background: repeating-linear-gradient(135deg, #8fa9b840 0 2px, transparent 2px 7px);
  color: #b9ccd6;
  font-size: 0.66rem;
}

@container (max-width: 0.65rem) { li span { font-size: 0; } }
@container (max-width: 2.4rem) { .breath { font-size: 0; } }

.current span { border-color: var(--gleam); color: white; filter: drop-shadow(0 0 6px var(--gold)); }
.current .breath { background-color: #8fa9b859; color: white; }
.unreachable span { border-bottom-style: dotted; text-decoration: line-through; }

@media (max-width: 48rem) {
  fieldset { order: 1; width: 100%; gap: 0.3rem; }
  .segmented { order: 1; }
  .segmented button { padding-inline: 0.45rem; }
}
