/* Day cards, on the screen and on paper. */
.day-cards { display: grid; grid-template-columns: repeat(auto-fill, minmax(17rem, 1fr)); gap: 1rem }
.day-card {
  padding: 1rem;
  background: var(--card);
  border: 1px solid var(--border);
  border-radius: 0.75rem;
  break-inside: avoid;
  overflow-wrap: anywhere;
}
.day-card header { display: grid; grid-template-columns: auto 1fr auto; align-items: center; gap: 0.6rem }
.day-card h3 { margin: 0; font-size: 1rem }
.day-card .changed { display: flex; width: fit-content; margin-top: 0.2rem; border: 1px solid; font-weight: 700 }
.day-card ol { margin: 0; padding: 0 }
.day-card li { display: flex; align-items: center; gap: 0.5rem; margin: 0; padding: 0.2rem 0.5rem; border-radius: 5px }
.day-card li span { flex: none; width: 6rem; font-variant-numeric: tabular-nums }
.day-card li.answering { color: var(--muted-foreground) }
.day-card li.lent { color: var(--primary-text); font-weight: 600 }
.day-card li.away { background: color-mix(in srgb, var(--kind) 11%, transparent); color: var(--kind); font-weight: 600 }
.day-card p { margin: 0.5rem 0 0; font-size: 0.8rem }

.ribbon { display: flex; gap: 1px; height: 0.5rem; margin: 0.75rem 0; overflow: hidden; border-radius: 1rem }
.ribbon span { background: var(--kind, color-mix(in srgb, var(--calm) 30%, transparent)) }

@media print {
  body { background: none; print-color-adjust: exact }
  .top, .toolbar .row, .toolbar hgroup, .day-card button { display: none }
  .screen { display: block; padding: 0 }
  .day-card { border: 1px dashed gray }
  .board-width { min-width: 0 }
}
