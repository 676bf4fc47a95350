.board {
  --table-width: 13rem;
  --ruler-width: 2.75rem;
  display: grid;
  grid-template-columns: var(--ruler-width) minmax(min-content, 1fr);
  padding-bottom: 0.75rem;
  overflow-x: auto;
  scroll-padding-left: var(--ruler-width);
}

.table-names, #surface {
  display: grid;
  grid-auto-columns: minmax(var(--table-width), 1fr);
  grid-auto-flow: column;
  grid-column: 2;
}

.table-names button {
  margin: 3px;
  color: var(--foreground);
  font: 700 1.05rem var(--font-heading);
  overflow-wrap: anywhere;
  white-space: normal;
}

.ruler { position: sticky; left: 0; z-index: 3; background: var(--paper); }

.ruler span {
  position: absolute;
  right: 0.4rem;
  translate: 0 -50%;
  color: var(--muted-foreground);
  font-size: 0.75rem;
  font-variant-numeric: tabular-nums;
}

#surface { position: relative; user-select: none; -webkit-user-select: none; }

.felt {
  position: relative;
  margin: 0 3px;
  border-radius: 10px;
  background-color: var(--felt);
  background-image: linear-gradient(#ffffff26 1px, #0000 1px 50%, #ffffff0d 50% calc(50% + 1px), #0000 0);
  box-shadow: 0 0 28px #0004 inset;
  cursor: crosshair;
}

.placed {
  position: absolute;
  padding: 2px 9px 1px;
  transition: 0.12s ease-out;
  transition-property: top, left, width, height;
  scroll-margin-block: 0.5rem;
}

/* The view follows a card that the keys move, and would fall short if it were still sliding. */
.placed:focus-within:not(.held) { transition: none; }

.cover {
  position: absolute;
  inset: 2px 9px 1px;
  width: auto;
  height: auto;
  min-height: 0;
  border-radius: 8px;
  background: none;
  cursor: grab;
}

.cover:hover { box-shadow: 0 0 0 2px #fff8; }
.cover:focus-visible { outline: 3px solid var(--gold); outline-offset: 0; }
.held { z-index: 2; filter: drop-shadow(0 8px 10px #0008); }
.held .cover { box-shadow: 0 0 0 3px var(--gold); cursor: grabbing; }

.bottom-edge { position: absolute; inset: auto 9px 0; height: 8px; cursor: ns-resize; }

.placed:hover .bottom-edge {
  background: linear-gradient(#8889, #8889) center top / 2rem 3px no-repeat;
}

.opening {
  position: absolute;
  padding: 3px 8px;
  border: solid #0000;
  border-width: 1px 3px;
  background: #5ff0a85c padding-box;
  color: #fff;
  font-size: 0.72rem;
  pointer-events: none;
}

.opening.costly { background-color: #b8741a70; color: #ffe9bd; }
