@import "stet/look";

/* Egyptian blue, on the warm grays of limestone. */
@palette { color: #1d4f91; gray: warm }

.sign-in { width: 100%; max-width: 24rem; margin-inline: auto }
.signed-out { visibility: hidden }
.sign-in-again { width: 26rem; border: 0; background: none; box-shadow: none }
.sign-in-again[open] { display: grid; gap: 1rem }
.sign-in-again > .row { order: -1 }
.sign-in-again::backdrop { background: var(--background) }
fieldset[name=code] { display: contents }

/* A screen's main part, with a panel beside it where there's room. */
.with-panel { display: grid; grid-template-columns: minmax(0, 1fr); gap: 1.25rem; align-items: start }
@media (min-width: 62rem) {
  .with-panel { grid-template-columns: minmax(0, 1fr) 22rem }
}
