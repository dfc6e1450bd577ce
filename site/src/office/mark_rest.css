/* The arrows beside the button stay in place as it comes and goes. */
.mark-rest { margin-inline-start: auto }

@media (width < 48rem) {
  .mark-rest { order: 1; flex-basis: 100% }
}

.rest[open] { display: flex; flex-direction: column; gap: .75rem }
.rest > * { flex: none; margin: 0 }
.rest .list { border-top: 1px solid var(--border) }
.rest .list + .muted { padding-top: .75rem; border-top: 1px solid var(--border) }
.rest .list :is(small, strong) { white-space: normal; overflow-wrap: anywhere }

/* If there's room, only the list scrolls, so that the buttons stay in view. */
@media screen and (height >= 32rem) {
  .rest .list { flex: 0 1 auto; min-height: 3.5rem; overflow-y: auto; overscroll-behavior: contain }
}
