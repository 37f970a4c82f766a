.stone { position: relative; padding-bottom: 1.9rem; }

svg {
  display: block;
  width: 100%;
  border-radius: 13% / 42%;
  background: #2a0f01;
  box-shadow: 0 0 0 2px #120c07, 0 0 0 3.5px #a87443, 0 1rem 3rem #000;
  filter: brightness(0.85);
  transition: filter 0.25s, box-shadow 0.25s;
}

:global(.singing) svg {
  box-shadow: 0 0 0 2px #120c07, 0 0 0 3.5px var(--gold), 0 0 3.5rem #f5a02a44;
  filter: brightness(1.1);
}

.fiber { fill: url(#sheen); shape-rendering: crispEdges; }

.needle { stroke: #ffe2a8; stroke-width: 3; stroke-linecap: round; opacity: 0.6; }
.needle.drone { stroke: #f0937a; stroke-width: 6; opacity: 1; }
.needle.named { stroke: white; stroke-width: 6; opacity: 1; filter: drop-shadow(0 0 1px #5c2c00) drop-shadow(0 0 9px white); }

/* Each number's column covers its needle. The stone is 21 spacings wide, so half of one is left at each end. */
.numbers {
  position: absolute;
  inset: 0 calc(100% / 42);
  display: grid;
  grid-template-columns: repeat(20, minmax(0, 1fr));
}

.numbers > * {
  display: flex;
  align-items: end;
  justify-content: center;
  min-width: 0;
  height: 100%;
  color: #8a7c6c;
  font-size: clamp(0.62rem, 1.8vw, 0.9rem);
  line-height: 1.4rem;
}

.numbers > button { color: #dcae62; border-radius: 6px; cursor: pointer; }
.numbers > button:hover { background: linear-gradient(transparent, #ffe2a822); }
.numbers > .named { color: white; font-weight: 700; }
