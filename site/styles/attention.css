/* The list of risks, which is beside the board if there's room, and otherwise below it. */
.workspace { display: grid; grid-template-columns: minmax(0, 1fr); gap: 1.25rem; align-items: start }

.attention { display: grid; gap: 0.7rem; outline: none }
.attention h2 { display: flex; align-items: center; gap: 0.5rem; margin: 0; font-size: 1rem }
.attention > button { justify-self: start }
.attention ul {
  display: grid;
  grid-template-columns: repeat(auto-fill, minmax(15rem, 1fr));
  gap: 0.4rem;
  margin: 0;
  padding: 0;
  list-style: none;
}
.attention li {
  margin: 0;
  padding: 0.45rem 0.7rem;
  background: var(--card);
  border: 1px solid var(--border);
  border-left: 4px solid var(--late);
  border-radius: 0.5rem;
  font-size: 0.82rem;
  overflow-wrap: anywhere;
}
.attention li.is-overloaded { border-left-color: var(--overload) }
.attention li p { margin: 0; color: var(--muted-foreground) }
.attention li button { min-height: 0; padding: 0; font-size: inherit; text-align: start; white-space: normal }
.attention li .plain { font-weight: 650 }

/* What the last suggestion moved, or Borrow all lent, which is over the board. */
.changes { padding: 0.6rem 1rem; background: var(--card); border: 1px solid var(--border); border-radius: 0.75rem }
.changes:focus { outline: none }
.changes h2 { margin: 0 0 0.25rem; font-size: 1rem }
.changes ul { margin: 0; padding: 0; columns: 19rem; list-style: none; overflow-wrap: anywhere }
.changes li { margin: 0 }

@media screen and (min-width: 83rem) {
  .workspace { grid-template-columns: minmax(0, 1fr) 17rem }
  .attention { position: sticky; top: 1rem; max-height: calc(100dvh - 2rem); overflow-y: auto }
  .workspace .hand-bar.is-raised { right: 19.75rem }
}
