/* A date, drawn as a leaf from a desk calendar. */
.leaf { display: grid; flex: none; width: 3rem; overflow: hidden; border: 1px solid var(--border); border-radius: calc(var(--radius) * .75); background: var(--card); text-align: center }
.leaf span { background: var(--muted); font-size: .68rem; font-weight: 600; text-transform: uppercase }
.leaf b { font: 700 1.25rem / 1.4 var(--font-heading) }
.today span { background: var(--primary); color: var(--primary-foreground) }
