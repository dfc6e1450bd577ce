@import "stet/look";

/* Printer's ink on newsprint. Gold is kept for one thing, which is being the regular. */
@palette { color: #1f4e79; gray: warm }

:root {
  --font-size: 15px;
  --font-heading: Charter, "Iowan Old Style", Georgia, "Liberation Serif", serif;
  --gold: light-dark(#b07a00, #f0bd45);
  --gold-text: light-dark(#6f4b00, #f6d584);
  --gold-wash: light-dark(#fdf3d7, #3a2f12);
  --good: light-dark(#1d6b3f, #86d6a4);
  --good-wash: light-dark(#e6f4ea, #15301f);
  --missed: light-dark(#a8281c, #f5a097);
  --missed-wash: light-dark(#fdebe8, #3d1a16);
  --excused: light-dark(#1f5a96, #9cc6f2);
  --excused-wash: light-dark(#e6f0fb, #16293d);
}

h1 { font-size: 2rem }
h2 { font-family: var(--font-heading); font-size: 1.4rem }
.alert { max-width: none }
.brand { font: 700 1.3rem var(--font-heading) }
.me { display: flex; align-items: center; gap: .5rem; color: inherit; text-decoration: none }
.short-form { max-width: 32rem }

.cards {
  display: grid;
  grid-template-columns: repeat(auto-fill, minmax(min(100%, 22rem), 1fr));
  gap: 1rem;
}

.cards > * { margin: 0 }
.tight { --gap: .25rem }
.inbox { padding-block: .9rem .25rem }
.inbox > * { margin: 0 }
.inbox h2 { font-size: 1.15rem }
.inbox li { flex-wrap: wrap; justify-content: end }
.inbox li > div { flex: 1 1 18rem }
.inbox small { white-space: normal }
.picker { display: grid; gap: .375rem }
.picker input { width: 100% }
q { overflow-wrap: anywhere }
/* On a phone each row of a table is a card. A reason and the buttons each get its full width. */
td.row-buttons, td:has(q) { flex-basis: 100% }
td.row-buttons::before { display: none }
.table-search { max-width: 20rem }

.kicker {
  color: var(--muted-foreground);
  font-size: .78rem;
  font-weight: 600;
  letter-spacing: .08em;
  text-transform: uppercase;
}

.regular-mark {
  display: inline-flex;
  align-items: center;
  gap: .25rem;
  color: var(--gold-text);
  font-size: .85rem;
  font-weight: 600;
}

.regular-mark svg { width: 1em; height: 1em; color: var(--gold); fill: var(--gold) }

/* A sheet has a row for each pitch or day: its title, and then its morning and afternoon. */

.sheet { padding: 0; list-style: none }

.sheet > li {
  display: grid;
  grid-template-columns: 1fr;
  gap: .5rem .75rem;
  margin: 0;
  padding-block: .75rem;
  border-top: 1px solid var(--border);
}

.sheet-title { align-self: center }
.sheet-title > * { margin: 0 }
.sheet-title h3 { font-size: 1.1rem }
.sheet-title a { color: inherit; text-decoration: none }
.sheet-title a:hover { text-decoration: underline }

.sheet-title p {
  display: flex;
  flex-wrap: wrap;
  gap: 0 .75rem;
  color: var(--muted-foreground);
  font-size: .85rem;
}

@media (width >= 48rem) {
  .sheet > li { grid-template-columns: minmax(0, 2fr) minmax(0, 3fr) minmax(0, 3fr) }
}

/* How it works */

.explainer {
  display: grid;
  grid-template-columns: repeat(auto-fit, minmax(min(100%, 14rem), 1fr));
  gap: 2rem;
  padding: 0;
  list-style: none;
}

.explainer li {
  display: grid;
  align-content: start;
  gap: .5rem;
  margin: 0;
  padding-top: 1rem;
  border-top: 3px solid;
}

.explainer li > * { margin: 0 }
.explainer svg { width: 1.75rem; height: 1.75rem; color: var(--primary-text) }

/* Signing in */

.welcome {
  display: grid;
  grid-template-columns: repeat(auto-fit, minmax(min(100%, 20rem), 1fr));
  align-items: center;
  align-content: center;
  gap: 2rem 4rem;
  max-width: 60rem;
  min-height: 100dvh;
  margin-inline: auto;
  padding: 1.5rem;
}

.masthead { display: grid; gap: .75rem }
.masthead > * { margin: 0 }

.masthead h1 {
  padding-block: .5rem;
  border-top: 4px solid;
  border-bottom: 1px solid;
  font-size: clamp(3rem, 8vw, 4.5rem);
  line-height: 1.1;
}

.masthead .lede { font: italic 1.5rem var(--font-heading) }
.masthead ul { display: grid; gap: .75rem; margin-top: .5rem; padding: 0; list-style: none }
.masthead li { display: flex; align-items: center; gap: .75rem; margin: 0 }
.masthead svg { flex: none; color: var(--primary-text) }

.sign-in { width: 100%; max-width: 24rem; margin-inline: auto }
.signed-out { visibility: hidden }
.sign-in-again { width: 26rem; border: 0; background: none; box-shadow: none }
.sign-in-again[open] { display: grid; gap: 1rem }
.sign-in-again > .row { order: -1 }
.sign-in-again::backdrop { background: var(--background) }
fieldset[name=code] { display: contents }
