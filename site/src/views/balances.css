.axis, .balances li { display: grid; grid-template-columns: 1fr 1fr; gap: 2px; }

.axis {
  gap: 1rem;
  color: var(--muted-foreground);
  font-size: 0.68rem;
  font-weight: 700;
  letter-spacing: 0.07em;
  text-transform: uppercase;
}

.axis :first-child { text-align: end; }
.balances { display: grid; gap: 0.55rem; margin: 0; padding: 0; list-style: none; }
.balances li { margin: 0; }
.who { display: flex; grid-column: 1 / -1; align-items: center; gap: 0.4rem; min-width: 0; }
.name { flex: 1; overflow: hidden; font-weight: 600; text-overflow: ellipsis; white-space: nowrap; }
.net, .carried, .side, .totals dd { font-variant-numeric: tabular-nums; }

/* It has a line of its own, so that it never crowds a name on a phone. */
.carried { grid-column: 1 / -1; font-size: 0.875rem; line-height: 1.2; text-align: end; }

.shift {
  padding: 0 0.45rem;
  border-radius: 99px;
  background: var(--gold);
  color: #3d2c00;
  font-size: 0.72rem;
  font-weight: 700;
}

.side {
  display: flex;
  align-items: center;
  gap: 5px;
  color: var(--muted-foreground);
  font-size: 0.72rem;
  line-height: 1;
  white-space: nowrap;
}

.received { flex-direction: row-reverse; }

.bar {
  flex: none;
  height: 11px;
  border-radius: 0 6px 6px 0;
  background: var(--game);
  transition: width 0.2s;
}

.received .bar { border-radius: 6px 0 0 6px; opacity: 0.45; }

.totals {
  display: grid;
  gap: 0.2rem;
  margin: 0.3rem 0 0;
  padding-top: 0.6rem;
  border-top: 1px solid var(--border);
  font-size: 0.8rem;
}

.totals dt { color: var(--muted-foreground); font-weight: 400; }
.totals div { display: flex; justify-content: space-between; }
.totals dd { margin: 0; font-weight: 600; }
