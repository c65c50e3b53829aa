@import "stet/look";

@palette { color: #2fd4e8; gray: cool }

:root {
  --night: #060b10;
  --panel: #0c141c;
  --rule: #1f303e;
  --dim: #8ba2b3;
  --current: #3fdcf0;
  --eddy: #b79cff;
  --amber: #ffb938;
  --red: #ff6464;
  --green: #52e6a0;
  --mono: ui-monospace, "SF Mono", Menlo, Consolas, "DejaVu Sans Mono", monospace;
}

body {
  background: radial-gradient(70rem 30rem at 50% -8rem, #0e2533, transparent) no-repeat var(--night);
}

/* Whatever belongs to a marked line takes its colour from --tone. */
[data-level="amber"] { --tone: var(--amber); }
[data-level="red"] { --tone: var(--red); }

.instrument {
  background: none;
  max-width: 88rem;
  margin-inline: auto;
  padding: 0 clamp(0.5rem, 2vw, 1.5rem) 2rem;
}

.masthead {
  display: flex;
  flex-wrap: wrap;
  justify-content: space-between;
  align-items: center;
  gap: 0.75rem;
  padding-block: 0.9rem;
}

.masthead h1 { display: flex; align-items: center; gap: 0.6rem; margin: 0; font-size: 1.15rem; }
.masthead h1 svg { color: var(--current); filter: drop-shadow(0 0 6px var(--current)); }

.panel {
  border: 1px solid var(--rule);
  border-radius: 10px;
  background: var(--panel);
  box-shadow: inset 0 1px 0 #ffffff0d, 0 8px 24px #0006;
}

.panel > header {
  display: flex;
  justify-content: space-between;
  align-items: center;
  gap: 0.75rem;
  min-height: 2.5rem;
  padding-inline: 1rem;
  border-bottom: 1px solid var(--rule);
}

.panel h2 {
  margin: 0;
  color: var(--dim);
  font: 600 0.72rem var(--mono);
  letter-spacing: 0.12em;
  text-transform: uppercase;
}

/* In one column the verdict comes first. With room for two, the notes have the left one to themselves. */
main { display: grid; grid-template-columns: minmax(0, 1fr); align-items: start; gap: 0.75rem; }
.advice { display: grid; grid-template-columns: minmax(0, 1fr); gap: inherit; }

@media (min-width: 68rem) {
  main {
    grid-template:
      "notebook readout" min-content
      "notebook advice" auto
      "reference advice" 1fr / minmax(0, 3fr) minmax(0, 2fr);
  }

  /* A field sheet needs more width than plain lines do. */
  main:has([data-separator]) { grid-template-columns: minmax(0, 1fr) 20rem; }
  main:has([data-separator]) .advice text { font-size: 13px; }

  .notebook { grid-area: notebook; }
  .readout { grid-area: readout; }
  .advice { grid-area: advice; }
  .reference { grid-area: reference; }
}

.footnote {
  margin: 0;
  padding: 0.6rem 1rem;
  border-top: 1px solid var(--rule);
  color: var(--dim);
  font-size: 0.8125rem;
}

.reference [role="tablist"] { padding-inline: 1rem; }
.reference [role="tabpanel"] { margin: 0; padding: 0; }
.reference { --border: var(--rule); overflow: clip; }
.reference td { height: auto; padding-block: 0.3rem; font: 0.8125rem var(--mono); }
.reference :is(th, td):last-child { padding-right: 1rem; }

/* The look prints dark on white, so the panel's colours have to follow. */
@media print {
  :root {
    --night: white;
    --panel: white;
    --rule: #bbb;
    --dim: #555;
    --current: #076b7a;
    --eddy: #6340c0;
    --amber: #8f5a00;
    --red: #c01818;
    --green: #0a7040;
  }
}
.reference :is(th, td) { background: var(--panel); }
