.tell { width: 100%; }
h2 { display: flex; align-items: center; gap: 0.45rem; }
.is-current h2 { color: var(--success); }
h3 { margin: 0; font-size: 1rem; }
.person { display: grid; gap: 0.25rem; padding-top: 0.5rem; border-top: 1px solid var(--border); }

.line {
  display: grid;
  grid-template-columns: 4.6rem minmax(0, 1fr);
  align-items: baseline;
  margin: 0;
  font-size: 0.9rem;
  font-variant-numeric: tabular-nums;
  line-height: 1.3;
}

.line strong { color: var(--success); font-size: 0.8rem; }
.gone strong { color: var(--destructive); }
.line .hint { display: block; }

@media (min-width: 901px) {
  .tell { max-width: 40rem; margin-inline: auto; }
}
