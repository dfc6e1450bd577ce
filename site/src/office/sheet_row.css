.cell {
  display: grid;
  align-content: center;
  gap: .5rem;
  padding: .5rem .75rem;
  border: 1px solid var(--border);
  border-radius: var(--radius);
  background: var(--card);
}

.vacant { border-style: dashed; background: none }

.line {
  display: flex;
  flex-wrap: wrap;
  align-items: center;
  justify-content: space-between;
  gap: .25rem .5rem;
}

.line + .line { padding-top: .5rem; border-top: 1px solid var(--border) }
.line p { display: grid; margin: 0; line-height: 1.3 }
.line p :is(small, span) { color: var(--muted-foreground) }
.line a { color: inherit; font-weight: 600; text-decoration: none }
.line a:hover { text-decoration: underline }
.own { flex-basis: 100% }
