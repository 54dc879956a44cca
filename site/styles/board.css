/* The board: each line's chart, and its agents' days. */
.board {
  --names: 8.75rem;
  overflow-x: auto;
  background: var(--card);
  border: 1px solid var(--border);
  border-radius: 0.75rem;
  isolation: isolate;
  scroll-padding-left: var(--names);
}
.board-width { min-width: calc(var(--names) + var(--slots) * 1.25rem) }

.line { padding: 0.9rem 0.75rem 2rem 0 }
.line + .line { border-top: 1px solid var(--border) }
.line > header {
  position: sticky;
  left: 0;
  display: flex;
  flex-wrap: wrap;
  align-items: center;
  gap: 0.25rem 0.75rem;
  width: fit-content;
  max-width: 88vw;
  padding: 0 0 0.6rem 1rem;
}
.line h2 { margin: 0; font-size: 1.1rem }

.lane { display: grid; grid-template-columns: var(--names) minmax(0, 1fr) }
.lane-name {
  position: sticky;
  left: 0;
  z-index: 5;
  display: flex;
  align-items: center;
  justify-content: space-between;
  gap: 0.25rem;
  padding: 0 0.5rem 0 1rem;
  background: var(--card);
  font-size: 0.82rem;
  white-space: nowrap;
}
.lane-name > :first-child { overflow: hidden; text-overflow: ellipsis }
.lane-name button { min-height: 0; min-width: 0; padding: 0; border-radius: 2px; font: inherit }
.lane-name button span { overflow: hidden; text-overflow: ellipsis; white-space: nowrap }
.lane-name button:hover { color: var(--primary-text); text-decoration: underline }
.lane-name.quiet { color: var(--muted-foreground); font-size: 0.75rem }

.cells { position: relative; display: grid; grid-auto-flow: column; grid-auto-columns: minmax(0, 1fr) }

.chart { height: 4rem; grid-template-rows: 100%; border-bottom: 1px solid var(--border) }
.column { display: flex; align-items: end; padding: 0 1px }
.column:focus { border-radius: 3px; outline: 2px solid var(--foreground); outline-offset: 1px }
.column:hover { background: var(--secondary) }
.bar {
  display: grid;
  place-items: start center;
  width: 100%;
  background: var(--calm);
  border-radius: 3px 3px 0 0;
  color: white;
  font-weight: 800;
}
.is-late .bar { background: var(--late) }
.is-overloaded .bar { background: var(--overload-stripes) }
.target { position: absolute; inset-inline: 0; border-bottom: 1px dashed var(--input); pointer-events: none }
.target span { color: var(--muted-foreground); font-size: 0.68rem }

.counts { text-align: center; font-size: 0.72rem; line-height: 1.2rem; font-variant-numeric: tabular-nums }
.counts .is-late { background: var(--warning-soft); color: var(--warning); font-weight: 700 }
.counts .is-overloaded { background: var(--destructive-soft); color: var(--destructive); font-weight: 700 }
.is-past { opacity: 0.45 }
.is-past.is-overloaded { opacity: 0.65 }
.needed { color: var(--muted-foreground) }

.hour-marks { margin-top: 0.4rem; font-size: 0.72rem; font-weight: 600 }
.hour-marks span { padding: 0.15rem 0.25rem; border-left: 1px solid var(--border) }

.track {
  position: relative;
  height: 1.9rem;
  background: linear-gradient(to right, var(--border) 1px, transparent 1px) 0 0 / calc(400% / var(--slots));
}
.during { position: absolute; top: 0.2rem; height: 1.5rem; border-radius: 5px }
.on-shift { background: color-mix(in srgb, var(--calm) 18%, transparent) }
.past { top: 0; height: 100%; background: color-mix(in srgb, var(--card) 55%, transparent); border-right: 2px solid var(--primary-text); border-radius: 0 }
.on-loan {
  overflow: hidden;
  padding: 0 2px;
  background: light-dark(#b4e0d8, #1f5851);
  border: 1px dashed var(--primary-text);
  font-size: 0.65rem;
  line-height: 1.4rem;
  text-align: center;
  white-space: nowrap;
}
.time-off {
  background: repeating-linear-gradient(135deg, light-dark(#e4e0da, #35312e) 0 4px, light-dark(#efece7, #2a2724) 4px 8px);
  font-size: 0.72rem;
  font-weight: 650;
  line-height: 1.5rem;
  text-indent: 2px;
}
.too-long { border-bottom: 3px dotted var(--warning-mark); border-radius: 0; pointer-events: none }

.legend { display: flex; flex-wrap: wrap; gap: 0.4rem 1rem; margin: 0; padding: 0; font-size: 0.75rem }
.legend li { display: flex; align-items: center; gap: 0.35rem; margin: 0; color: var(--muted-foreground) }
.swatch { display: inline-grid; place-items: center; width: 1.15rem; height: 1.15rem; font-size: 0.7rem }
.swatch[class*="kind-"] { background: var(--kind); color: var(--card); border-radius: 4px }

@media (prefers-reduced-motion: no-preference) {
  .bar { transition: height 0.25s }
}

@media (max-width: 45rem) {
  .board { --names: 6.75rem }
  .line > header small { flex-basis: 100% }
  .board-width { min-width: calc(var(--names) + var(--slots) * 1.75rem) }
}
