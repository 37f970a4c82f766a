ul { display: grid; grid-template-columns: repeat(9, minmax(0, 1fr)); gap: 0.5rem; margin: 0; padding: 0; list-style: none; }
li { margin: 0; }

.pad {
  position: relative;
  display: block;
  width: 100%;
  height: 5.4rem;
  overflow: hidden;
  border: 1px solid var(--seam);
  border-radius: var(--radius);
  background: linear-gradient(#33210f, var(--panel));
  touch-action: none;
  user-select: none;
  transition: box-shadow 0.15s, border-color 0.15s;
}

.pad > * { position: absolute; display: block; }
.pad b { top: 0.4rem; left: 0.55rem; color: var(--muted-foreground); font-size: 0.85rem; }
.pad strong { top: 0.3rem; right: 0.55rem; color: var(--gold); font: 1.4rem/1.2 var(--font-heading); }
.pad small { top: 1.9rem; right: 0.55rem; text-align: right; color: #e6d8c3; }
.pad svg { bottom: 0; left: 4%; width: 72%; max-height: 58%; mask-image: linear-gradient(black 45%, transparent); }

button.pad:hover { border-color: #a87443; }
button.pad.down { border-color: var(--gleam); background: linear-gradient(#7a4a10, #3d230b); box-shadow: 0 0 1.4rem #f5b94266; }
.pad.down strong { color: white; }
.pad.vacant { border-style: dashed; background: none; touch-action: auto; }

.roof { fill: none; stroke: #c99a63; stroke-width: 1.5; stroke-linecap: round; }
.muscle { fill: #c4614d; }

.actions { display: flex; flex-wrap: wrap; justify-content: space-between; }
.actions button { min-width: 0; padding-inline: 0.4rem; color: var(--muted-foreground); font-weight: 400; }

/* On a touch screen, Save and Clear need a key that's a little over 5rem wide. */
@media (max-width: 54rem) {
  ul { grid-template-columns: repeat(5, minmax(0, 1fr)); gap: 0.3rem; }
}

@media (max-width: 29rem) {
  ul { grid-template-columns: repeat(3, minmax(0, 1fr)); }
}
