h2 { display: flex; align-items: center; gap: 0.45rem; color: var(--success); }
.has-trouble h2 { color: var(--destructive); }
.problem { display: grid; justify-items: start; gap: 0.15rem; }
.problem + .problem { padding-top: 0.5rem; border-top: 1px solid var(--border); }
.problem button { max-width: 100%; margin-top: 0.3rem; white-space: normal; }
