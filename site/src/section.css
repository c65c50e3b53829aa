svg { display: block; width: 100%; height: auto; }
text { font: 11px var(--mono); text-anchor: middle; }

.caption { color: var(--dim); font: 0.75rem var(--mono); text-align: right; }

.backwater { fill: #123440; }
.water { fill: var(--current); stroke: var(--panel); stroke-width: 0.75; cursor: pointer; }
.water.upstream { fill: var(--eddy); stroke: var(--eddy); }
.water.pointed { fill: white; fill-opacity: 0.85; }

/* The ground is a little clear, so that each strip shows as the rectangle that's counted. */
.ground { fill: #1a1917dd; stroke: #a39a88; stroke-width: 1.25; stroke-linejoin: round; }
.ground, .rod, .pin { pointer-events: none; }

.rod line { stroke: var(--tone, #ffffff20); }
.rod circle { fill: var(--tone, #d8d0c0); }
.rod[data-level] { stroke-width: 1.5; filter: drop-shadow(0 0 3px var(--tone)); }

.tape { fill: var(--rule); }
.tick line { stroke: var(--dim); }
.tick text { fill: var(--foreground); }

.pin { fill: var(--green); }
.pin line { stroke: #d5ffe9; stroke-width: 1.25; stroke-dasharray: 4 3; }

.legend {
  display: flex;
  flex-wrap: wrap;
  gap: 0 1rem;
  margin: 0;
  padding: 0.4rem 1rem;
  color: var(--dim);
  font-size: 0.75rem;
  list-style: none;
}

.legend li { margin: 0; }

.legend li::before {
  content: "";
  display: inline-block;
  width: 0.7em;
  height: 0.7em;
  margin-right: 0.5em;
}

.legend .fast::before { width: 2em; background: linear-gradient(90deg, #3fdcf030, var(--current)); }
.legend .upstream::before { background: var(--eddy); }
.legend .pin::before { background: var(--green); clip-path: polygon(0 0, 100% 0, 50% 100%); }

@media (max-width: 40rem) {
  text { font-size: 13px; }
}
