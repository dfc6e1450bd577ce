.count {
  display: inline-grid;
  grid-template-columns: min(14rem, 30vw) 2rem;
  align-items: center;
  justify-items: end;
}

i { height: .6rem; border-radius: 2px; background: var(--muted-foreground) }
.leading { background: var(--gold) }
