/* Forms */
.form-dialog { width: 32rem; text-align: start }

.field-pair {
  display: grid;
  grid-template-columns: repeat(auto-fit, minmax(11rem, 1fr));
  gap: 1rem;
}

.feature-boxes {
  display: grid;
  grid-template-columns: repeat(auto-fit, minmax(11rem, 1fr));
  gap: 0.5rem;
}

.feature-boxes label { display: flex; align-items: center; gap: 0.5rem }
footer .start { margin-inline-end: auto }
.form-dialog[open] { display: grid; gap: 1rem }
.form-dialog > * { margin-block: 0 }

.seat-form {
  display: flex;
  flex-flow: row wrap;
  align-items: center;
  gap: 0.625rem;
  padding: 0.875rem;
  border-radius: var(--radius);
  background: var(--wood);
}

form.seat-form { align-items: end }
.seat-form label { flex: 1 }
.seat-form input { width: 100% }
form.seat-form button { align-self: end }
.seat-form button { border: 1px solid var(--wood-edge); background: var(--card) }
.seat-form > :is(small, .form-error) { order: 1; flex-basis: 100% }

.offer-picker { display: grid; gap: 0.375rem }
.offer-picker .multi-select { max-height: 11rem; overflow-y: auto }
