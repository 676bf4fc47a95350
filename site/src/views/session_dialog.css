.halves {
  display: grid;
  grid-template-columns: repeat(auto-fit, minmax(min(18rem, 100%), 1fr));
  align-items: start;
  gap: 1.5rem;
}

.audiences { display: grid; gap: 0.35rem; }

.audiences label {
  display: flex;
  align-items: center;
  gap: 0.6rem;
  width: auto;
  padding: 0.45rem 0.7rem;
  border: 1px solid var(--border);
  border-radius: 8px;
  cursor: pointer;
}

.audiences label:has(:checked) { border-color: var(--primary-text); background: var(--selected); }
.audiences strong { display: flex; align-items: center; gap: 0.35rem; }
.audiences small { color: var(--muted-foreground); }
