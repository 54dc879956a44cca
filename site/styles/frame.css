/* The colors, and the frame that every screen shares. */
:root {
  --font-size: 14px;
  --page: light-dark(#f6f4f0, #131211);
  --calm: light-dark(#5bb5a7, #3d9488);
  --late: light-dark(#f0a92c, #d9962a);
  --overload: #c0283c;
  --overload-stripes: repeating-linear-gradient(135deg, var(--overload) 0 4px, #941b2c 4px 8px);
}

body { background: var(--page) }
/* The look has another color behind the body, which would show below a short screen. */
@media screen {
  body { min-height: 100dvh }
}

.top {
  display: flex;
  flex-wrap: wrap;
  align-items: center;
  gap: 0 2rem;
  padding: 0 1.5rem;
  background: var(--card);
  border-bottom: 1px solid var(--border);
}
.top h1 { display: flex; align-items: center; gap: 0.5rem; margin: 0; height: 3.25rem; font-size: 1.15rem }
.top h1 svg { color: var(--primary-text) }

.screen {
  display: grid;
  grid-template-columns: minmax(0, 1fr);
  gap: 1rem;
  max-width: 110rem;
  margin: auto;
  padding: 1.25rem 1.5rem 7rem;
}

.top [role="tablist"] { align-self: stretch; margin: 0; border: 0; box-shadow: none }
.top .end { --gap: 0.1rem; margin-left: auto }

.unreadable { display: flex; flex-wrap: wrap; align-items: center; gap: 0.5rem 1rem }
.unreadable p { margin: 0 }

.toolbar { display: flex; flex-wrap: wrap; align-items: center; justify-content: space-between; gap: 1rem }
.toolbar h2, .toolbar p { margin: 0 }
.hint { display: flex; align-items: center; gap: 0.5rem; margin: 0; color: var(--muted-foreground) }
.hint svg { flex: none }

.now-bar label { font-weight: 650 }
.now-bar select { width: auto }
.now-bar p, .queue { margin: 0 }

.figures { display: flex; flex-wrap: wrap; gap: 0.75rem 2.5rem; margin: 0 }
.figures dt { color: var(--muted-foreground); font-size: 0.8rem }
.figures dd { margin: 0; font-size: 1.4rem; font-weight: 650; font-variant-numeric: tabular-nums }

.headline { display: grid; align-items: center; gap: 0.25rem 2rem }
/* The waits keep their width as a held break is tried, or the toolbar would wrap and move it. */
.headline .figures > :nth-child(-n + 2) { min-width: 8.5rem }
.left-out { font-size: 0.82rem; font-weight: 600 }
.left-out.is-void { visibility: hidden }

.kind-coffee { --kind: light-dark(#8a5a36, #dcae86) }
.kind-lunch { --kind: light-dark(#2456a6, #8db4f5) }
.kind-training { --kind: light-dark(#7240b8, #c3a1f5) }
.kind-off { --kind: light-dark(#57504a, #b8b1aa) }

@media (min-width: 83rem) {
  .headline { display: flex }
  .left-out { width: 12.5rem }
}

@media (max-width: 45rem) {
  .top { gap: 0; padding: 0 0.75rem }
  .top [role="tablist"] { order: 1; width: 100% }
  .screen { padding-inline: 0.75rem }
  .toolbar .row, .toolbar .primary { flex-grow: 1 }
  .headline { width: 100% }
  .left-out { min-height: 2lh }
  .figures { display: grid; grid-template-columns: 1fr 1fr; width: 100% }
}
