svg {
  display: block;
  width: 100%;
  cursor: grab;
  touch-action: none;
  user-select: none;

  /* The head fades out where the picture cuts it off. */
  mask-image:
    linear-gradient(to right, transparent, black 16%),
    linear-gradient(transparent, black 7%, black 98%, transparent);
  mask-composite: intersect;
}

svg.held { cursor: grabbing; }

path { stroke-linecap: round; stroke-linejoin: round; }
text { fill: var(--muted-foreground); font: italic 5.2px var(--font-heading); }

.skin { fill: url(#skin); stroke: #a87443; stroke-width: 0.5; }
.leader { stroke: var(--muted-foreground); stroke-width: 0.25; }
.hollow { fill: #1c110a; opacity: 0.55; }
.eye { fill: none; stroke: #c99a63; stroke-width: 0.7; }
.bone { fill: #e8d2ac; opacity: 0.12; }
.tooth { fill: #eee2c8; }
.lip, .folds { fill: #bd5a49; stroke: #e58e76; stroke-width: 0.4; }
.tongue { fill: url(#muscle); stroke: #e58e76; stroke-width: 0.4; }
.fibers { fill: none; stroke: #ffc7ad; stroke-width: 0.35; opacity: 0.25; }
.tube { fill: #d9992e; transition: fill 0.25s; }
:global(.singing) .tube { fill: #ffd166; }

.handle circle { fill: #fff4dc; stroke: #0004; stroke-width: 0.6; }
.handle path { fill: none; stroke: #5c241c; stroke-width: 0.7; }

.ripples path { fill: none; stroke: #a8604c; stroke-width: 0.8; }
.ripples.bright path { stroke: var(--gleam); stroke-width: 1.3; }

@media (prefers-reduced-motion: no-preference) {
  .ripples path { animation: spread 1.6s linear infinite; }
  .ripples path:nth-child(2) { animation-delay: -0.4s; }
  .ripples path:nth-child(3) { animation-delay: -0.8s; }
  .ripples path:nth-child(4) { animation-delay: -1.2s; }
  :global(.singing) .folds { animation: buzz 0.07s infinite alternate; }
}

@keyframes spread { from { scale: 0.15; } to { scale: 1; opacity: 0; } }
@keyframes buzz { to { translate: 0 -0.7px; } }

/* On a phone this leaves room for the stone on the same screen, and a margin to scroll by. */
@media (max-width: 48rem) {
  svg { max-width: 20rem; margin-inline: auto; }
  text { font-size: 6px; }
}
