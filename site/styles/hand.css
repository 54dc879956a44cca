/* Breaks, and what shows while one is picked up. */
.piece {
  display: flex;
  align-items: center;
  justify-content: center;
  gap: 0.25rem;
  height: 1.5rem;
  min-height: 0;
  min-width: 0;
  padding: 0;
  background: var(--kind);
  border-radius: 5px;
  color: var(--card);
  font-size: 0.72rem;
  font-weight: 600;
  cursor: grab;
  user-select: none;
}
.track .piece { touch-action: pan-y }
.piece svg { flex: none; width: 0.85rem; height: 0.85rem }
.piece span { overflow: hidden; text-overflow: ellipsis; white-space: nowrap }
.piece:disabled { opacity: 0.5; cursor: not-allowed }
.piece:enabled:hover { filter: brightness(1.15) }
.piece.is-excused { z-index: 1; background: none; border: 1px dashed; color: var(--kind); text-decoration: line-through }
.piece[aria-pressed="true"] { z-index: 3; box-shadow: 0 0 0 2px var(--card), 0 0 0 4px var(--kind) }
.piece .pin {
  position: absolute;
  top: -0.25rem;
  right: -0.2rem;
  padding: 1px;
  background: var(--foreground);
  border-radius: 50%;
  fill: currentColor;
}

.tray { display: flex; flex-wrap: wrap; gap: 0.4rem; padding: 0.1rem 0 0.4rem }
.tray .piece { width: auto; padding: 0 0.5rem; background: none; border: 1px dashed; color: var(--kind) }

.is-held .lane-name { font-weight: 700 }
.board:has(.is-held) .agent-row:not(.is-held) .track { opacity: 0.4 }

/* The shades push the rows below them into their line's padding, so no other line moves. */
.shade-lane { height: 1.9rem }
.line:has(.shade-lane) { padding-bottom: 0.1rem }
.shade-lane > * { background: var(--secondary) }
.shade-lane .lane-name { font-size: 0.75rem }

/* Showing the shades never scrolls the board sideways. hand.stet has the room for the bar too. */
.shades { position: relative; scroll-margin: 0 100vw 152px }
.shade {
  position: absolute;
  display: grid;
  place-content: center;
  height: 100%;
  min-height: 0;
  min-width: 0;
  padding: 0;
  border: 1px solid var(--card);
  border-radius: 4px;
  color: #2b1a05;
  font-size: 0.68rem;
  font-weight: 600;
}
.shade-0 { background: #fffbe6 }
.shade-1 { background: #fdeaa8 }
.shade-2 { background: #fbcd6b }
.shade-3 { background: #f5a43d }
.shade-4 { background: #e87a24 }
.shade-overloaded { background: var(--overload-stripes); color: white; font-size: 0.85rem }
.is-tiring { text-decoration: line-through; font-weight: 400 }
.is-awkward::after {
  content: "";
  position: absolute;
  inset: 0 0 auto auto;
  border: 4px solid;
  border-color: #57504a #57504a transparent transparent;
}
.swatch.shade-1 { position: relative; color: #2b1a05 }
.shade.is-aimed { z-index: 1; outline: 2px solid var(--foreground); outline-offset: -2px }
.shade.is-best { z-index: 2 }
.shade.is-best::before {
  content: "★";
  position: absolute;
  top: -0.45rem;
  left: calc(50% - 0.45rem);
  width: 0.9rem;
  background: var(--primary);
  border-radius: 50%;
  color: var(--primary-foreground);
  line-height: 0.9rem;
  text-align: center;
}

/* The bar stays over the board, and so off the periods at risk, whether they're beside it or below. */
.hand-bar {
  position: sticky;
  bottom: 0.75rem;
  z-index: 10;
  display: flex;
  flex-wrap: wrap;
  align-items: center;
  gap: 0.5rem 1rem;
  width: 100%;
  max-width: 58rem;
  margin-inline: auto;
  padding: 0.6rem 1rem;
  background: var(--popover);
  border: 1px solid var(--input);
  border-radius: 0.9rem;
  box-shadow: 0 10px 40px rgb(0 0 0 / 0.25);
}
.hand-bar.is-raised { position: fixed; inset: 0.75rem 0.75rem auto; width: auto }
.hand-bar .legend { flex-basis: 100%; padding-top: 0.5rem; border-top: 1px solid var(--border) }
.hand-bar > .swatch { width: 2.4rem; height: 2.4rem; font-size: 1.2rem }
.hand-words { display: grid; align-content: center; flex: 1 1 16rem; min-height: 4rem }
.hand-words p { margin: 0 }

@media (max-width: 992px) {
  .shades { scroll-margin-bottom: 288px }
}

@media (prefers-reduced-motion: no-preference) {
  .piece { transition: left 0.5s cubic-bezier(0.3, 0, 0.2, 1) }
  .piece[aria-pressed="true"] { transition: none }
}
