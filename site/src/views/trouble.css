.trouble { min-height: 9rem; max-height: 17rem; overflow-y: auto; }
h2 { display: flex; align-items: center; gap: 0.45rem; color: var(--success); }
.has-trouble h2 { color: var(--destructive); }
.problem { display: grid; justify-items: start; gap: 0.15rem; }
.problem + .problem { padding-top: 0.5rem; border-top: 1px solid var(--border); }
.problem button { max-width: 100%; margin-top: 0.3rem; white-space: normal; }

/* Above the board its height is fixed, or the board would move under a dragging finger. */
@media (max-width: 900px) {
  .trouble { order: -1; height: 9.5rem; }
}
