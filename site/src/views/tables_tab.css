.tables-tab {
  display: grid;
  grid-template-columns: minmax(0, 1fr) 20rem;
  align-items: start;
  gap: 1.1rem;
}

aside {
  position: sticky;
  top: 0.5rem;
  display: grid;
  grid-template-columns: minmax(0, 1fr);
  grid-auto-rows: max-content;
  gap: 0.75rem;
  max-height: calc(100dvh - 1rem);
  overflow-y: auto;
}

.legend {
  gap: 0.4rem 1rem;
  padding-left: 3rem;
  color: var(--muted-foreground);
  font-size: 0.78rem;
}

.legend li { display: inline-flex; align-items: center; gap: 0.3rem; margin: 0; }
.hatched { width: 8px; height: 1rem; background: var(--hatching), var(--felt); }

@media (max-width: 900px) {
  .tables-tab { grid-template-columns: minmax(0, 1fr); }
  aside { display: contents; }
  .legend { padding-left: 0; }
}
