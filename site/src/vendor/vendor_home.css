/* A date, drawn as a leaf from a desk calendar. */
.leaf {
  display: grid;
  flex: none;
  width: 3rem;
  overflow: hidden;
  border: 1px solid var(--border);
  border-radius: calc(var(--radius) * .75);
  background: var(--card);
  text-align: center;
}

.leaf span {
  background: var(--muted);
  font-size: .68rem;
  font-weight: 600;
  text-transform: uppercase;
}

.leaf b { font: 700 1.25rem / 1.4 var(--font-heading) }
.today span { background: var(--primary); color: var(--primary-foreground) }

.upcoming { padding: 0; list-style: none }

.upcoming li {
  display: flex;
  flex-wrap: wrap;
  align-items: center;
  justify-content: end;
  gap: .25rem .75rem;
  margin: 0;
  padding-block: .65rem;
}

.upcoming li + li { border-top: 1px solid var(--border) }
.where { display: grid; flex: 1 1 12rem }
.where small { color: var(--muted-foreground) }
