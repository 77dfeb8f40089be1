@import "stet/look";

/* Egyptian blue, on the warm grays of limestone. */
@palette { color: #1d4f91; gray: warm }

:root {
  --background: light-dark(#fdfaf3, #191613);
  --font-heading: "Iowan Old Style", "Palatino Linotype", Palatino, Georgia, serif;
  --rock: light-dark(#e2cfa9, #453a2b);
  --rock-edge: light-dark(#c4ab7a, #6b5b42);
  --hollow: light-dark(#fffdf8, #1f1b16);
  --over: light-dark(#b3261e, #ff8f80);
}

/* How full a space is. */
.vacant { --load: transparent }
.used { --load: light-dark(#2a8a7e, #5cc4b6) }
.full { --load: light-dark(#d48806, #f0b23e) }
.over { --load: var(--over) }

.sign-in { width: 100%; max-width: 24rem; margin-inline: auto }
.signed-out { visibility: hidden }
.sign-in-again { width: 26rem; border: 0; background: none; box-shadow: none }
.sign-in-again[open] { display: grid; gap: 1rem }
.sign-in-again > .row { order: -1 }
.sign-in-again::backdrop { background: var(--background) }
fieldset[name=code] { display: contents }

/* A screen's main part, with a panel beside it where there's room. */
.with-panel { display: grid; grid-template-columns: minmax(0, 1fr); gap: 1.25rem; align-items: start }
@media (min-width: 62rem) {
  .with-panel { grid-template-columns: minmax(0, 1fr) 22rem }
}

.shell > main.flow:not(.narrow) { max-width: 100rem }
.pair { display: grid; grid-template-columns: repeat(2, minmax(0, 1fr)); gap: 0.75rem; align-items: start }
