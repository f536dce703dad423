@import "stet/look";

/* The green of a road sign. */
@palette { color: #0b7a4b; gray: warm }

:root { --radius: 10px; --font-size: 15px }

/* These space what's in them by their gaps. */
:where(.sign, .two-columns) :where(h1, h2, p) { margin: 0 }

.own-name { max-width: 10rem; overflow: hidden; text-overflow: ellipsis; white-space: nowrap }
@media (width < 64rem) {
  .own-name { display: none }
}

nav a:has(.unread) { position: relative }
.unread {
  position: absolute;
  top: 0;
  inset-inline-end: -0.4rem;
  min-width: 1.1rem;
  padding-inline: 0.25rem;
  border-radius: 1rem;
  background: #fcd34d;
  color: #1c1917;
  font: 700 0.7rem / 1.1rem var(--font-sans);
  text-align: center;
}
@media (width < 48rem) {
  .unread { top: 0.2rem; inset-inline-end: calc(50% - 1.5rem) }
}
.news { overflow-wrap: anywhere }

.amount { font-weight: 600 }
.shares { display: grid; gap: 0.75rem; margin-top: 1.5rem }
.total { max-width: none }

/* A heading that's drawn as a road sign. It's the same by day and by night. */
.sign {
  --paint: #0a6840;
  display: grid;
  gap: 0.6rem;
  padding: clamp(1.4rem, 4vw, 2.2rem);
  border-radius: 18px;
  outline: 2px solid #fffd;
  outline-offset: -9px;
  background: var(--paint);
  color: white;
  overflow-wrap: anywhere;
}
.sign.faded { --paint: #57534e }
.sign h1 { font-size: clamp(1.6rem, 5vw, 2.4rem); line-height: 1.15 }
.sign .row { flex-wrap: nowrap }
.sign .when { font-weight: 600 }
.sign .note { max-width: 44rem; white-space: pre-line }

/* The main column, and beside it what the reader can do. On a phone, that comes first. */
.two-columns { display: grid; grid-template-columns: minmax(0, 1fr); gap: 2rem; align-items: start; overflow-wrap: anywhere }
@media (width >= 56rem) {
  .two-columns { grid-template-columns: minmax(0, 1fr) 22rem }
  .two-columns > aside { order: 1 }
}

form.plan { max-width: none }

.panel { --gap: 0.9rem }
.panel > :is(button, .button), .panel form > button { width: 100% }
.trip-buttons { display: grid; grid-template-columns: 1fr 1fr; gap: 0.5rem }
.own-leg { font-size: 1.1rem; font-weight: 600 }

.price { display: flex; flex-wrap: wrap; gap: 0.5rem; margin: 0 }
.price > div { flex: 1 1 auto; padding: 0.75rem; border-radius: var(--radius); background: var(--muted) }
.price > div:first-child { background: var(--selected); color: var(--primary-text) }
.price dt { font-size: 0.85rem; color: var(--muted-foreground) }
.price dd { margin: 0; font-size: 1.6rem; font-weight: 700; line-height: 1.3; white-space: nowrap }

.rider {
  display: grid;
  grid-template-columns: auto minmax(0, 1fr) auto;
  gap: 0.5rem 0.75rem;
  padding-top: 0.9rem;
  border-top: 1px solid var(--border);
}
.rider p small { display: block; color: var(--muted-foreground) }
.rider > .row { --gap: 0.4rem; grid-column: 2 / -1 }

.sign-in { width: 100%; max-width: 24rem; margin-inline: auto }
.sign-in button { width: 100% }
.signed-out { visibility: hidden }
.sign-in-again { width: 26rem; border: 0; background: none; box-shadow: none }
.sign-in-again[open] { display: grid; gap: 1rem }
.sign-in-again > .row { order: -1 }
.sign-in-again::backdrop { background: var(--background) }
fieldset[name=code] { display: contents }
