/* The screens and dialogs that set the desk up. */
.sheet {
  --background: var(--card);
  padding: 1rem;
  background: var(--card);
  border: 1px solid var(--border);
  border-radius: 0.75rem;
}

.form-dialog { width: min(34rem, 100vw - 1.5rem); max-width: none }
.form-dialog fieldset { display: grid; gap: 0.5rem }
.field-row { display: flex; align-items: start; gap: 0.6rem }
.field-row > :not(button) { flex: 1; min-width: 0 }

.line-setup {
  display: grid;
  grid-template-columns: repeat(auto-fit, minmax(min(100%, 34rem), 1fr));
  align-items: start;
  gap: 1rem;
  padding: 0;
}
.line-setup .sheet table :is(th, td) { padding-inline: 0.6rem }
.line-setup .editable { color: var(--primary-text); font-weight: 650; cursor: cell }
.forecast { margin: 1rem 0 }
.forecast .chart { height: min(16rem, 40vw) }
.forecast figcaption { display: flex; justify-content: space-between; color: var(--muted-foreground); font-size: 0.75rem }
