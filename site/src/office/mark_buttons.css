.marks {
  display: flex;
  flex-wrap: wrap;
  justify-content: end;
  gap: .25rem;
  margin-inline-start: auto;
}

.attended[aria-pressed=true] { background: var(--good-wash); color: var(--good) }
.missed[aria-pressed=true] { background: var(--missed-wash); color: var(--missed) }
.excused[aria-pressed=true] { background: var(--excused-wash); color: var(--excused) }
[aria-pressed=true] { box-shadow: inset 0 0 0 1px; font-weight: 600 }
