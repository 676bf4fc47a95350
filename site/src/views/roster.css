.roster { max-height: 23rem; margin: 0; padding: 0; overflow-y: auto; list-style: none; }

li {
  display: flex;
  align-items: center;
  gap: 0.4rem;
  margin: 0;
  padding: 1px 2px;
  color: var(--muted-foreground);
  font-size: 0.85rem;
  --game: var(--accent);
}

li + li { border-top: 1px solid var(--border); }
li strong { min-width: 3rem; color: var(--foreground); font-weight: 500; overflow-wrap: anywhere; }
.note { flex: 1; }

[data-status="seated"] { --game: var(--success); color: var(--success); font-weight: 600; }
[data-status="seated"] strong { font-weight: 700; }
[data-status="free"] { --game: var(--input); }
[data-status="saved"] { --game: var(--warning-mark); color: var(--warning); }

button[aria-pressed="true"] { background: var(--primary); color: var(--primary-foreground); }
