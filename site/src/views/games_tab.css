.shelf {
  display: grid;
  grid-template-columns: repeat(auto-fill, minmax(min(20rem, 100%), 1fr));
  gap: 1rem;
}

article.panel { display: flex; flex-direction: column; gap: 0.7rem; overflow: hidden; }

header {
  display: flex;
  align-items: center;
  justify-content: space-between;
  margin: -0.9rem -1rem 0;
  padding: 0.8rem 1rem;
  border-top: 8px solid var(--game);
  background: var(--game-soft);
  color: var(--game-ink);
  font-size: 0.85rem;
}

.panel header h2 { color: var(--foreground); font-size: 1.4rem; }
h3 { margin: 0 0 0.25rem; color: var(--muted-foreground); font: 600 0.78rem var(--font-sans); }
.crowd :global(.token) { background: var(--game-soft); font-size: 0.8rem; }

.sessions {
  display: flex;
  flex-wrap: wrap;
  gap: 0.35rem;
  margin-top: auto;
  padding-top: 0.7rem;
  border-top: 1px solid var(--border);
}
