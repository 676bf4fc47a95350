.past-players { display: grid; gap: 0.35rem; }
.swatches { display: flex; flex-wrap: wrap; gap: 0.25rem; }
.swatches button { font-size: 1.4rem; }
.swatches [aria-pressed="true"] { background: var(--game-soft); box-shadow: 0 0 0 2px var(--game); }
