.session-card {
  position: relative;
  height: 100%;
  padding: 5px 7px 5px 15px;
  overflow: hidden;
  border-radius: 8px;
  background: linear-gradient(to right, var(--game) 8px, var(--game-soft) 8px);
  box-shadow: 0 1px 0 #fff4 inset, 0 2px 6px #0005;
  color: var(--foreground);
  font-size: 0.75rem;
  line-height: 1.3;
}

.teaching-band {
  position: absolute;
  inset: 0 auto auto 0;
  width: 8px;
  background: var(--hatching);
}

.heading { display: flex; align-items: baseline; gap: 5px; white-space: nowrap; }
.title, .details { overflow: hidden; text-overflow: ellipsis; white-space: nowrap; }
.title { flex: 1; font: 700 0.98rem/1.2 var(--font-heading); }
.designer { margin-right: 0.4rem; font-weight: 700; }
.details { margin-bottom: 4px; color: var(--game-ink); font-variant-numeric: tabular-nums; }

.needs {
  display: inline-flex;
  align-items: center;
  align-self: center;
  gap: 3px;
  padding: 0 5px;
  border-radius: 5px;
  color: var(--game-ink);
  font-weight: 700;
}

.needs[data-audience="newcomers"] { background: var(--gold); color: #3d2c00; }
.needs[data-audience="experienced"] { background: var(--game-ink); color: var(--game-soft); }

.unfilled {
  outline: 2px dashed #ffab99;
  outline-offset: -2px;
  background: linear-gradient(to right, var(--game) 8px, #5b231dee 8px);
  color: #fff;
}

.unfilled > * { --game-ink: #ffd9d0; --game-soft: #5b231d; }
.why { margin: 0; }
.why strong { margin-left: 4px; }

/* A short or narrow card keeps what matters most. */
.brief { padding-top: 2px; }
.brief .details { height: 0; margin: 0; }
.crowded .designer, .crowded .needs { display: none; }
