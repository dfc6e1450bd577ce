.slot {
  display: flex;
  align-items: center;
  gap: .65rem;
  min-height: 3.75rem;
  padding: .5rem .65rem .5rem .75rem;
  border: 1px solid transparent;
  border-radius: var(--radius);
  background: var(--muted);
  color: var(--muted-foreground);
}

.slot > :global(svg) { flex: none }
p { display: grid; flex: 1; margin: 0; line-height: 1.25 }
small { color: inherit }
b { font-weight: 500 }

.open { border-color: var(--border); background: var(--card); color: var(--foreground) }
.first-pick { border-color: var(--gold); background: var(--gold-wash); color: var(--gold-text) }
.mine { border-color: var(--good); background: var(--good-wash); color: var(--good) }
:is(.open, .first-pick, .mine) b { font-weight: 650 }
