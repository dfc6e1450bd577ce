.day-strip {
  display: flex;
  flex-wrap: nowrap;
  gap: .375rem;
  overflow-x: auto;
  padding-block: .125rem .375rem;
}

a {
  display: grid;
  flex: 1 0 3.9rem;
  justify-items: center;
  padding: .5rem .125rem;
  border: 1px solid var(--border);
  border-radius: var(--radius);
  background: var(--card);
  color: inherit;
  text-decoration: none;
}

a:hover { border-color: var(--primary) }

a[aria-current] {
  border-color: var(--primary);
  background: var(--primary);
  color: var(--primary-foreground);
}

a[aria-current] :is(span, small) { color: inherit }
b { font: 700 1.4rem / 1.25 var(--font-heading) }
small { min-height: 1lh; color: var(--muted-foreground); font-size: .72rem; white-space: nowrap }
