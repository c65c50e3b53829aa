.readout { --signal: var(--dim); overflow: hidden; }
[data-verdict="stay"] { --signal: var(--red); }
[data-verdict="look_again"], [data-verdict="no_flow"] { --signal: var(--amber); }
[data-verdict="clear"] { --signal: var(--green); }

p { margin: 0; }

.verdict {
  display: grid;
  grid-template-columns: auto 1fr;
  align-items: center;
  column-gap: 1rem;
  padding: 0.7rem 1rem;
  border-bottom: 1px solid var(--rule);
  background: linear-gradient(90deg, color-mix(in srgb, var(--signal) 16%, transparent), transparent);
}

.verdict::before {
  content: "";
  grid-row: span 2;
  width: 1.6rem;
  aspect-ratio: 1;
  border-radius: 50%;
  background: radial-gradient(circle at 38% 32%, #fffc, transparent 45%) var(--signal);
  box-shadow: 0 0 0 3px #0008, 0 0 20px 3px var(--signal);
}

[data-verdict="no_readings"] .verdict::before { opacity: 0.3; }

.verdict strong { color: var(--signal); font-size: 1.3rem; line-height: 1.3; }

.dials {
  display: flex;
  flex-wrap: wrap;
  justify-content: space-between;
  gap: 0.75rem;
  padding: 0.8rem 1rem;
}

.total {
  color: var(--current);
  font: 2.75rem / 1.2 var(--mono);
  text-shadow: 0 0 18px color-mix(in srgb, var(--current) 60%, transparent);
  overflow-wrap: anywhere;
}

.total small { color: var(--dim); font-size: 1rem; text-shadow: none; }
.caveat { color: var(--tone); font-size: 0.8125rem; font-weight: 600; }

.dimensions {
  display: grid;
  grid-template-columns: auto auto;
  align-content: center;
  gap: 0.1rem 0.75rem;
  margin: 0;
  font-size: 0.8125rem;
}

dt { margin: 0; color: var(--dim); font-weight: 400; }
dd { margin: 0; font-family: var(--mono); }

@media (max-width: 40rem) {
  .total { font-size: 2.1rem; }
  .dimensions, .caveat { font-size: 0.75rem; }
}
