/* The screens and dialogs that set the desk up. */
.sheet { padding: 1rem; background: var(--card); border: 1px solid var(--border); border-radius: 0.75rem }

.form-dialog { width: min(34rem, 100vw - 1.5rem); max-width: none }
.form-dialog fieldset { display: grid; gap: 0.5rem }
.field-row { display: flex; align-items: start; gap: 0.6rem }
.field-row > :not(button) { flex: 1; min-width: 0 }
