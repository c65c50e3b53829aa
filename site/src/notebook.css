.notebook {
  --row: 1.5rem;
  --gutter: 3.5rem;
  --track: 27cqw;
  --figures: 8.5rem;
  --margin: calc(var(--track) + var(--figures));
  container-type: inline-size;
  overflow: clip;
}

.notebook.panel > header { padding-right: 0; }
.badge { margin-right: auto; }

.sum {
  display: flex;
  justify-content: space-between;
  align-items: baseline;
  padding: 0.6rem 0 0.6rem 1rem;
  border-top: 3px double var(--rule);
  color: var(--dim);
}

.sum .figures { color: var(--foreground); font-weight: 700; }

.column-key {
  display: flex;
  flex-wrap: wrap;
  gap: 0.25rem 1.25rem;
  margin: 0;
  padding: 0.5rem 1rem;
  border-bottom: 1px solid var(--rule);
  color: var(--dim);
  font-size: 0.8125rem;
  list-style: none;
}

.column-key li { margin: 0; overflow-wrap: anywhere; }
.column-key code, .unused { color: var(--foreground); }

/* The margin and the writing share one cell, and line up because every line is the same height. */
.sheet { display: grid; grid-template-columns: minmax(0, 1fr); padding-top: 0.5rem; }

.sheet:focus-within {
  box-shadow: inset 0 0 0 1px color-mix(in srgb, var(--current) 55%, transparent);
}

.margin, .scroller { grid-area: 1 / 1; }
.margin { margin: 0; padding: 0; list-style: none; }

.margin li {
  display: grid;
  grid-template-columns: var(--gutter) 1fr var(--track) var(--figures);
  align-items: center;
  height: var(--row);
  margin: 0;
  scroll-margin: 6rem;
}

.margin li[data-level] { background: color-mix(in srgb, var(--tone) 9%, transparent); }
.margin li.pointed { background: color-mix(in srgb, var(--tone, var(--current)) 20%, transparent); }

.gutter {
  display: flex;
  justify-content: end;
  align-items: center;
  padding-inline: 0.5rem;
  color: var(--tone, var(--dim));
  font: 0.75rem var(--mono);
}

.lamp { display: inline-flex; color: var(--tone); filter: drop-shadow(0 0 4px var(--tone)); }
.gutter .lamp { margin-right: auto; }

.track { grid-area: 1 / 3; position: relative; height: 100%; }

.bar {
  --glow: var(--tone, var(--current));
  position: absolute;
  inset-block: 0.25rem;
  min-width: 2px;
  border-radius: 0 3px 3px 0;
  background: linear-gradient(90deg, color-mix(in srgb, var(--glow) 30%, transparent), var(--glow));
  box-shadow: 2px 0 12px color-mix(in srgb, var(--glow) 45%, transparent);
}

.bar.upstream { --glow: var(--tone, var(--eddy)); scale: -1 1; }

.figures {
  display: grid;
  grid-area: 1 / 4;
  grid-template-columns: 1.15fr 1fr;
  flex: none;
  column-gap: 0.4rem;
  justify-content: end;
  position: relative;
  width: var(--figures);
  padding-right: 0.75rem;
  color: var(--tone, var(--dim));
  font: 0.8125rem var(--mono);
  text-align: right;
  white-space: nowrap;
}

.share { color: var(--tone, var(--foreground)); }

.scroller {
  margin-inline: var(--gutter) var(--margin);
  overflow: auto hidden;
  scrollbar-width: thin;
}

/* The padding leaves room for the caret on a new line, so that the textarea never scrolls by itself. */
.writing {
  position: relative;
  width: max-content;
  min-width: 100%;
  min-height: calc(12 * var(--row));
  padding-bottom: calc(var(--row) + 2px);
}

.writing, textarea {
  font: 0.9375rem / var(--row) var(--mono);
  font-variant-ligatures: none;
  tab-size: max(8, var(--column-spacing, 0));
}

.line {
  display: flex;
  gap: 1rem;
  height: var(--row);
  padding-inline: 0.5rem 1rem;
  white-space: pre;
}

.aside { color: var(--dim); }

mark {
  padding: 0;
  border-radius: 2px;
  background: var(--tone);
  box-shadow: 0 0 0 2px var(--tone), 0 0 12px var(--tone);
  color: var(--night);
}

/* A tag stays in view when another line is long, but it never covers its own. */
.after { display: flex; flex: 1; justify-content: end; }

.tag {
  position: sticky;
  right: 1rem;
  color: var(--tone, var(--dim));
  font: 0.75rem / var(--row) var(--font-sans);
}

textarea {
  position: absolute;
  inset: 0;
  width: 100%;
  height: 100%;
  max-height: none;
  padding: 0 0.5rem;
  border: 0;
  border-radius: 0;
  outline: 0;
  box-shadow: none;
  background: none;
  color: transparent;
  caret-color: white;
  field-sizing: fixed;
  overflow: hidden;
  resize: none;
  white-space: pre;
}

textarea::placeholder { color: var(--dim); }

textarea::selection {
  background: color-mix(in srgb, var(--current) 30%, transparent);
  color: transparent;
}

@media (prefers-reduced-motion: no-preference) {
  .bar { transition: left 0.25s, width 0.25s; }
}

/* A field sheet is in smaller type, and the bars give way until seven columns and a tag fit. */
@media (width > 40rem) {
  .notebook[data-separator] { --track: clamp(4rem, 100cqw - 45rem, 27cqw); }
  .notebook[data-separator="tab"] { --track: clamp(4rem, 100cqw - 52rem, 27cqw); }
  [data-separator] :is(.writing, textarea) { font-size: 0.8125rem; }
  [data-separator] .line { gap: 0.5rem; padding-right: 0.5rem; }
  [data-separator] .tag { right: 0.5rem; }
}

/* A phone has no room for the tags, and its bars go under their figures. */
@media (max-width: 40rem) {
  .notebook { --row: 1.75rem; --gutter: 2.375rem; --track: 0rem; --figures: 7.5rem; }
  .gutter { padding-inline: 0.25rem; }
  .track { grid-column: 4; margin-inline: 0.25rem 0.75rem; }
  .bar { inset-block: 1.2rem 0.1rem; }
  .margin .figures { align-self: start; padding-top: 0.2rem; font-size: 0.75rem; }
  .after { display: none; }
  .line { padding-right: 2px; }
  header { flex-wrap: wrap; padding-block: 0.5rem; }
  .badge { order: 1; }
  .sum .figures { font-size: 0.75rem; }
  .writing, textarea { font-size: 1rem; tab-size: max(7, var(--column-spacing, 0)); }
}
