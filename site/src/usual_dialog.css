/* Each box and its words are one tile, which is big enough for a thumb. */
.choices { display: grid; grid-template-columns: repeat(auto-fit, minmax(8.5rem, 1fr)); gap: .4rem }

.choices label {
  padding: .75rem;
  border: 1px solid var(--border);
  border-radius: var(--radius);
}

.choices label:has(:checked) { border-color: var(--primary); background: var(--muted) }
