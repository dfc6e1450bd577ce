.progress { display: flex; flex-direction: column; gap: .75rem }
.progress.regular { border-color: var(--gold); box-shadow: inset 0 4px var(--gold) }
.progress > *, .verdict p { margin: 0 }
header { display: flex; align-items: center; justify-content: space-between; gap: .5rem }
h3 { font-size: 1.15rem }

.verdict { flex: 1 }

.verdict b {
  display: flex;
  align-items: center;
  gap: .4rem;
  font: 700 1.7rem / 1.3 var(--font-heading);
}

.verdict :global(svg) { width: .85em; height: .85em; color: var(--gold); fill: var(--gold) }
.regular .verdict b { color: var(--gold-text) }
.close { color: var(--missed); font-weight: 600 }
.tally { color: var(--muted-foreground); font-size: .85rem }

figure { margin: 0 }

figcaption {
  display: flex;
  justify-content: space-between;
  margin-top: .25rem;
  color: var(--muted-foreground);
  font-size: .72rem;
}

.squares {
  display: grid;
  grid-template-rows: repeat(2, .9rem);
  grid-auto-columns: minmax(0, 1fr);
  grid-auto-flow: column;
  gap: 2px;
}

/* The marks differ in pattern as well as color. */
.square {
  border-radius: 2px;
  background: color-mix(in srgb, var(--foreground) 7%, transparent);
  print-color-adjust: exact;
}

.attended { background: var(--good) }

.excused {
  background: repeating-linear-gradient(45deg, var(--excused) 0 3px, var(--excused-wash) 3px 4.5px);
}

.missed { background: var(--missed-wash); box-shadow: inset 0 0 0 2px var(--missed) }
.unrecorded { background: none; border: 1px dashed var(--muted-foreground) }

.key {
  display: flex;
  flex-wrap: wrap;
  gap: .25rem 1rem;
  color: var(--muted-foreground);
  font-size: .8rem;
}

.key span { display: flex; align-items: center; gap: .35rem }
.key .square { width: .8rem; height: .8rem }
