.setup { gap: 1.2rem; max-width: 40rem; margin: 2rem auto; padding: 1.5rem; }
.step { display: grid; grid-template-columns: auto 1fr auto; align-items: center; gap: 0.8rem; }
.tick { color: var(--input); font-size: 1.4rem; }
.done .tick { color: var(--success); }
