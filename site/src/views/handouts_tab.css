.controls { margin-bottom: 0.9rem; }

.handouts {
  display: grid;
  grid-template-columns: repeat(auto-fill, minmax(min(19rem, 100%), 1fr));
  gap: 0.9rem;
}

article { break-inside: avoid; }

header {
  display: flex;
  align-items: baseline;
  gap: 0.5rem;
  padding-bottom: 0.4rem;
  border-bottom: 2px dotted var(--border);
}

header .badge, header .hint { flex: none; }
header .hint { margin-inline-start: auto; }

.stop {
  display: grid;
  grid-template-columns: 5.4rem 1fr;
  align-items: baseline;
  margin: 0 -0.5rem;
  padding: 0.2rem 0.5rem;
  border-radius: 8px;
}

.stop strong { display: flex; align-items: baseline; gap: 0.35rem; }
.stop .hint { grid-column: 2; }
.running { background: var(--game-soft); }
.time { font-size: 0.82rem; font-variant-numeric: tabular-nums; }

@media print {
  .controls { display: none; }
  article { border: 1px dashed #888; }
}
