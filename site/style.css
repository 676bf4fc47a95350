@import "stet/look";

@palette { color: #1f6b52; gray: warm }

:root {
  --font-heading: "Iowan Old Style", "Palatino Linotype", Palatino, Georgia, "Liberation Serif", serif;
  --paper: light-dark(#f7f1e5, #191816);
  --sheet: light-dark(#fffdf8, #242220);
  --felt: light-dark(#2a5c4b, #17342b);
  --gold: #ffd45e;
  --hatching: repeating-linear-gradient(135deg, #fffc 0 2px, #0000 2px 5px);
}

html, body { background: var(--paper); }

/* Each game has one color, from which its paler and darker shades are mixed. */
[data-color="red"] { --game: #d9483b; }
[data-color="orange"] { --game: #e9822a; }
[data-color="yellow"] { --game: #d4a50c; }
[data-color="green"] { --game: #6aa632; }
[data-color="teal"] { --game: #1ba8a0; }
[data-color="blue"] { --game: #3a8ad9; }
[data-color="purple"] { --game: #8c66d6; }
[data-color="pink"] { --game: #de5c9b; }

[data-color] {
  --game-soft: color-mix(in oklab, var(--game) 19%, var(--sheet));
  --game-ink: color-mix(in oklab, var(--game) 42%, var(--foreground));
}

.meeple {
  display: inline-block;
  flex: none;
  width: 1em;
  height: 1em;
  background: var(--game, currentColor);
  mask: url(/meeple.svg) center / contain no-repeat;
  print-color-adjust: exact;
}

.tokens { display: flex; flex-wrap: wrap; gap: 3px; margin: 0; padding: 0; list-style: none; }

.token {
  position: relative;
  display: inline-flex;
  align-items: center;
  gap: 3px;
  margin: 0;
  padding: 1px 6px 1px 4px;
  border-radius: 99px;
  background: var(--sheet);
  white-space: nowrap;
}

.token svg { width: 1em; height: 1em; color: light-dark(#a87400, var(--gold)); fill: var(--gold); }
.token.spare { padding: 0 6px; border: 1px dashed; background: none; color: var(--game-ink); }

.app { max-width: 100rem; margin: 0 auto; padding: 0 1.25rem 2rem; outline: none; }

.masthead {
  display: flex;
  flex-wrap: wrap;
  align-items: center;
  gap: 0.5rem 0.75rem;
  padding: 0.85rem 0;
}

.masthead > .meeple { color: #d9622b; font-size: 2.4rem; rotate: -8deg; }
.masthead .commands { --gap: 0.25rem; }
.masthead hgroup { display: block; flex: 1 1 0; min-width: 0; }
.masthead h1 { margin: 0; font-size: 1.55rem; line-height: 1.15; overflow-wrap: anywhere; }

.masthead hgroup p {
  margin: 0;
  color: var(--primary-text);
  font-size: 0.7rem;
  font-weight: 700;
  letter-spacing: 0.09em;
  text-transform: uppercase;
}

.panel {
  position: relative;
  display: grid;
  grid-template-columns: minmax(0, 1fr);
  align-content: start;
  gap: 0.5rem;
  padding: 0.9rem 1rem;
  border: 1px solid var(--border);
  border-radius: 12px;
  background: var(--sheet);
  overflow-wrap: anywhere;
}

.panel h2, dialog h2 { margin: 0; font: 700 1.2rem/1.2 var(--font-heading); }
.hint { margin: 0; color: var(--muted-foreground); font-size: 0.82rem; }

.toolbar {
  display: flex;
  flex-wrap: wrap;
  align-items: center;
  justify-content: space-between;
  gap: 0.5rem;
  margin-bottom: 0.7rem;
}

.toolbar [role="tablist"] { flex: 1; }
[role="tabpanel"] { margin: 0; padding: 0; }

dialog { background: var(--sheet); }
dialog h2 + p { margin-top: 0.5rem; white-space: pre-line; }
dialog.roomy { width: min(54rem, 100vw - 1.5rem); max-width: none; }

.pairs {
  display: grid;
  grid-template-columns: repeat(2, minmax(0, 1fr));
  align-items: start;
  gap: 0.75rem;
}

.form-buttons .remove { margin-inline-end: auto; color: var(--destructive); }

/* A long form scrolls, but its buttons stay in sight. */
.roomy .form-buttons {
  position: sticky;
  bottom: 0;
  background: var(--sheet);
  box-shadow: 0 2rem var(--sheet);
}

@media (max-width: 640px) {
  .app { padding-inline: 0.75rem; }
  .masthead > .meeple { display: none; }
  .masthead h1 { font-size: 1.15rem; }
  .toolbar [role="tablist"] { flex-basis: 100%; }
  .toolbar > button { flex: 1; }
}

@media (prefers-reduced-motion: reduce) {
  * { transition: none !important; }
}

@media print {
  :root { --paper: #fff; --sheet: #fff; print-color-adjust: exact; }
  .toolbar, .masthead .commands { display: none; }
}
