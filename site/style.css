@import "stet/look";

/* Printer's ink on newsprint. Gold is kept for one thing, which is being the regular. */
@palette { color: #1f4e79; gray: warm }

:root {
  --font-heading: Charter, "Iowan Old Style", Georgia, "Liberation Serif", serif;
  --gold: light-dark(#b07a00, #f0bd45);
  --gold-text: light-dark(#6f4b00, #f6d584);
  --gold-wash: light-dark(#fdf3d7, #3a2f12);
}

h1 { font-size: 2rem }
h2 { font-size: 1.35rem }
.brand { font: 700 1.3rem var(--font-heading) }
.me { display: flex; align-items: center; gap: .5rem; color: inherit; text-decoration: none }
.short-form { max-width: 32rem }

.kicker {
  color: var(--muted-foreground);
  font-size: .78rem;
  font-weight: 600;
  letter-spacing: .08em;
  text-transform: uppercase;
}

/* How it works */

.explainer { display: grid; grid-template-columns: repeat(auto-fit, minmax(min(100%, 14rem), 1fr)); gap: 2rem; padding: 0; list-style: none }
.explainer li { display: grid; align-content: start; gap: .5rem; margin: 0; padding-top: 1rem; border-top: 3px solid }
.explainer svg { width: 1.75rem; height: 1.75rem; color: var(--primary-text) }

/* Signing in */

.welcome {
  display: grid;
  grid-template-columns: repeat(auto-fit, minmax(min(100%, 20rem), 1fr));
  align-items: center;
  align-content: center;
  gap: 2rem 4rem;
  max-width: 60rem;
  min-height: 100dvh;
  margin-inline: auto;
  padding: 1.5rem;
}

.masthead { display: grid; gap: .75rem }
.masthead h1 { padding-block: .5rem; border-top: 4px solid; border-bottom: 1px solid; font-size: clamp(3rem, 8vw, 4.5rem); line-height: 1.1 }
.masthead .lede { font: italic 1.5rem var(--font-heading) }
.masthead ul { display: grid; gap: .75rem; margin-top: .5rem; padding: 0; list-style: none }
.masthead li { display: flex; align-items: center; gap: .75rem; margin: 0 }
.masthead svg { flex: none; color: var(--primary-text) }

.sign-in { width: 100%; max-width: 24rem; margin-inline: auto }
.signed-out { visibility: hidden }
.sign-in-again { width: 26rem; border: 0; background: none; box-shadow: none }
.sign-in-again[open] { display: grid; gap: 1rem }
.sign-in-again > .row { order: -1 }
.sign-in-again::backdrop { background: var(--background) }
fieldset[name=code] { display: contents }
