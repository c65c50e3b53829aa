p { margin: 0; padding: 0.8rem 1rem 0; }

dl {
  display: grid;
  grid-template-columns: auto 1fr;
  gap: 0.6rem 1.25rem;
  margin: 0;
  padding: 0.8rem 1rem 1rem;
}

.field-sheet { border-top: 1px solid var(--rule); }
pre { margin: 0.8rem 1rem 0; overflow-x: auto; font: 0.8125rem / 1.5 var(--mono); }

dt, dd { margin: 0; font-size: 0.8125rem; }
dt { color: var(--foreground); font-weight: 600; }
dd { color: var(--dim); }

@media (max-width: 40rem) {
  dl { grid-template-columns: 1fr; gap: 0.1rem; }
  dd { margin-bottom: 0.5rem; }
}
