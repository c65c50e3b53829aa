.copying { display: flex; flex-basis: 100%; align-items: center; gap: 0.75rem; }
button { flex: none; }
p { margin: 0; color: var(--green); font: 600 0.8125rem / 1.2 var(--font-sans); }
.refused { color: var(--red); }
