.marks { display: flex; flex-wrap: wrap; gap: .25rem }
.attended[aria-pressed=true] { border-color: var(--good); background: var(--good-wash); color: var(--good) }
.missed[aria-pressed=true] { border-color: var(--missed); background: var(--missed-wash); color: var(--missed) }
.excused[aria-pressed=true] { border-color: var(--excused); background: var(--excused-wash); color: var(--excused) }
