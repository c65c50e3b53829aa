ul, li { margin: 0; padding: 0; list-style: none; }

.item {
  display: grid;
  grid-template-columns: auto 1fr auto;
  align-items: center;
  gap: 0.1rem 0.6rem;
  width: 100%;
  padding: 0.5rem 1rem;
  border-radius: 0;
  text-align: start;
  white-space: normal;
}

.item:hover { background: #ffffff0d; }
.item strong { color: var(--tone); }
.place { color: var(--dim); font: 0.75rem var(--mono); }
.remedy { grid-column: 2 / -1; font-size: 0.8125rem; overflow-wrap: anywhere; }

.spots { display: flex; flex-wrap: wrap; gap: 0.5rem; padding: 0.8rem 1rem 0.4rem; }

.spots li {
  display: flex;
  align-items: center;
  gap: 0.4rem;
  padding: 0.35rem 0.75rem;
  border: 1px dashed var(--green);
  border-radius: 6px;
  color: var(--green);
  font: 1.15rem var(--mono);
  text-shadow: 0 0 12px color-mix(in srgb, var(--green) 60%, transparent);
}
