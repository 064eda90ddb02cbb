@import "stet/look";

/* The green of a highway's guide signs. The build works out the page's other colors from it. */
@palette { color: #00693f; gray: neutral }

/* Type and controls are a size up, for a phone that's held at arm's length in a cab. */
:root {
  --font-size: 16px;
  --spacing: 4.25px;
  --sign-green: #00693f;
  --sign-blue: #14477d;
  --sign-red: #b3261e;

  /* A background that draws a road down an element's side, with a dashed line along its middle. */
  --road:
    repeating-linear-gradient(#f5c518 0 8px, transparent 8px 15px) 7px 2px / 2px 100% no-repeat,
    linear-gradient(#3d4146 0 0) 0 0 / 16px 100% no-repeat;
}

.logo {
  display: inline-grid;
  flex: none;
  place-items: center;
  width: 1.6em;
  height: 1.6em;
  border-radius: 0.3em;
  background: var(--sign-blue);
  box-shadow: inset 0 0 0 0.1em var(--sign-blue), inset 0 0 0 0.18em white;
  color: white;
  font-weight: 800;
}

/* A panel that's drawn as a road sign, with its border set in from the edge. */
.sign {
  --sign: var(--sign-green);
  --sign-ink: white;
  padding: 1.5rem;
  border-radius: 1rem;
  background: var(--sign);
  box-shadow: inset 0 0 0 5px var(--sign), inset 0 0 0 8px var(--sign-ink);
  color: var(--sign-ink);
  print-color-adjust: exact;
}

.short-form { max-width: 30rem }

.sign-in { width: 100%; max-width: 24rem; margin-inline: auto }
.signed-out { visibility: hidden }
.sign-in-again { width: 26rem; border: 0; background: none; box-shadow: none }
.sign-in-again[open] { display: grid; gap: 1rem }
.sign-in-again > .row { order: -1 }
.sign-in-again::backdrop { background: var(--background) }
fieldset[name=code] { display: contents }

/* On a phone, the nav is along the bottom. */
@media (max-width: 48rem) { .toasts { --toasts-inset: auto 1rem 4.5rem auto } }

/* On a tablet, an operator's six links leave no room for the app's name, or for their icons. */
@media (48rem <= width < 66rem) {
  .crowded, header:has(.crowded) nav svg { display: none }
}
