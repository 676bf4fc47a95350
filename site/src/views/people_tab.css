.panel :global(tr) { --row-background: var(--sheet); }
.panel :global(.day-cell) { width: 100%; }
.name { color: var(--input); }
.name strong { color: var(--foreground); }

.timeline { position: relative; min-width: 34rem; height: 1.6rem; }
.stay, .stop { position: absolute; inset-block: 0; border-radius: 6px; }
.stay { background: color-mix(in oklab, var(--foreground) 6%, var(--sheet)); }

.stop {
  padding: 0 0.4rem;
  overflow: hidden;
  background: var(--game-soft);
  box-shadow: 0 0 0 1px var(--game) inset;
  color: var(--game-ink);
  font-size: 0.74rem;
  line-height: 1.6rem;
  text-overflow: ellipsis;
  white-space: nowrap;
}

.running {
  background: color-mix(in oklab, var(--game) 74%, black);
  box-shadow: none;
  color: #fff;
  font-weight: 700;
}
