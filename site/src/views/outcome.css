.outcome { padding: 0.6rem 0.8rem; border-radius: 8px; background: var(--success-soft); }
strong { display: flex; align-items: center; gap: 0.4rem; color: var(--success); }
p { margin: 0.15rem 0 0; font-size: 0.85rem; }
.cannot-fill { background: var(--destructive-soft); }
.cannot-fill strong { color: var(--destructive); }
