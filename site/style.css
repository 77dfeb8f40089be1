@import "stet/look";

/* Egyptian blue, on the warm grays of limestone. */
@palette { color: #1d4f91; gray: warm }

:root {
  --background: light-dark(#fdfaf3, #191613);
  --font-heading: "Iowan Old Style", "Palatino Linotype", Palatino, Georgia, serif;
  --rock: light-dark(#e2cfa9, #453a2b);
  --rock-edge: light-dark(#c4ab7a, #6b5b42);
  --hollow: light-dark(#fffdf8, #1f1b16);
  --over: light-dark(#b3261e, #ff8f80);
}

/* How full a space is. */
.vacant { --load: transparent }
.used { --load: light-dark(#2a8a7e, #5cc4b6) }
.full { --load: light-dark(#d48806, #f0b23e) }
.over { --load: var(--over) }

.sign-in { width: 100%; max-width: 24rem; margin-inline: auto }
.sign-in .emblem { display: flex; align-items: center; gap: 0.5rem; margin-bottom: 1rem; color: var(--primary-text); font: 600 1.125rem var(--font-heading) }
.signed-out { visibility: hidden }
.sign-in-again { width: 26rem; border: 0; background: none; box-shadow: none }
.sign-in-again[open] { display: grid; gap: 1rem }
.sign-in-again > .row { order: -1 }
.sign-in-again::backdrop { background: var(--background) }
fieldset[name=code] { display: contents }

/* A screen's main part, with a panel beside it where there's room. */
.with-panel { display: grid; grid-template-columns: minmax(0, 1fr); gap: 1.25rem; align-items: start }
@media (min-width: 62rem) {
  .with-panel { grid-template-columns: minmax(0, 1fr) 22rem }

  /* A panel that comes first is on top on a phone, and is still on the right here. */
  .panel-first > :first-child { order: 1 }
}
.offers { --gap: 0.375rem }
.offers small { flex-basis: 100% }
@media (min-width: 62rem) and (min-height: 50rem) {
  .panel-first > :first-child { position: sticky; top: 4.5rem }
}
@media (min-width: 62rem) {
  .space-editor { position: sticky; top: 4.5rem }
}
.verdict:not(:has(*)) { display: none }

.shell > main.flow:not(.narrow) { max-width: 100rem }
.pair { display: grid; grid-template-columns: repeat(2, minmax(0, 1fr)); gap: 0.75rem; align-items: start }
.shell > header { padding-inline: max(clamp(1rem, 3vw, 2.5rem), 50% - 47.5rem) }
.notice { margin: 0.75rem clamp(1rem, 3vw, 2.5rem) 0 }
.unsaved:not(:has(a, button, dl)) { display: none }
.unsaved dl { display: grid; grid-template-columns: auto 1fr; gap: 0.125rem 1rem; align-items: baseline }
.unsaved :is(dt, dd) { margin: 0 }

/* As a block, a name that's too long loses its end, whichever way it reads. */
:is(.week, .space-list) bdi { display: block; overflow: hidden; text-align: left; text-overflow: ellipsis }
.job bdi, .space-list :is(bdi, small) { white-space: nowrap }
.space-list bdi { flex: 1 }

/* Stet draws these names itself: a draft's entries, and a filter's choices. */
.unsaved dd, .logbook label > * { unicode-bidi: plaintext; text-align: left }

.stats { margin-bottom: 1rem }
h2[tabindex] { outline: none }
h1, h2 { overflow-wrap: anywhere }

.tomb-cards { display: grid; grid-template-columns: repeat(auto-fit, minmax(min(24rem, 100%), 1fr)); gap: 1.25rem }

.tomb-header { flex-wrap: wrap; gap: 0.75rem 1.5rem }
.tomb-header .row { --gap: 0.375rem }
.tomb-header input { width: 9.5rem; flex: none }
.stepper { flex-wrap: nowrap }
.sections { display: flex; border-bottom: 1px solid var(--border) }
.sections a { padding: 0.5rem 1rem; color: var(--muted-foreground); font-weight: 600; text-decoration: none }
.sections a:hover { color: var(--foreground) }
.sections a[aria-current] { color: var(--primary-text); box-shadow: 0 2px currentColor }

.toolbar { min-height: 2.25rem }
.toolbar h2 { min-width: 12.5rem }
.toolbar input[type=range] { flex: 1 1 8rem; width: auto }
@media (max-width: 40rem) {
  .toolbar h2 { flex: 1; min-width: 0 }
  .toolbar input[type=range] { order: 1; flex-basis: 100% }
}

/* Each trade has one of the painters' pigments: malachite, Egyptian blue and red ochre. */
.conservation { --trade: light-dark(#25705a, #6cc5a6) }
.survey { --trade: light-dark(#2b5aa3, #8db4f2) }
.excavation { --trade: light-dark(#a14a22, #ee9d76) }
.blocks { background-image: repeating-linear-gradient(135deg, #0004 0 4px, transparent 4px 9px) }

.week table { table-layout: fixed; width: 100%; min-width: 66rem }
.week th:first-child { width: 12.5rem }
.week td { padding: 0.3rem; vertical-align: top }
@media (max-width: 40rem) {
  .week table { min-width: 56rem }
  .week th:first-child { width: 6.5rem }
}
.week td:has(.today) { background: color-mix(in srgb, var(--primary) 7%, transparent) }

.crew {
  display: grid;
  gap: 0.125rem;
  padding: 0.5rem 0.625rem;
  border-inline-start: 4px solid var(--trade);
  border-radius: 4px;
  background: color-mix(in srgb, var(--trade) 8%, var(--card));
  color: inherit;
  text-decoration: none;
  overflow-wrap: anywhere;
}
.crew:hover { background: color-mix(in srgb, var(--trade) 16%, var(--card)) }
.crew.finished { --trade: var(--muted-foreground) }
.badges { display: flex; flex-wrap: wrap; gap: 0.25rem }
.badges:not(:has(*)) { display: none }

.details-title { flex-wrap: nowrap; align-items: start }
.facts { display: grid; grid-template-columns: auto minmax(0, 1fr); align-items: baseline; gap: 0.5rem 1rem; overflow-wrap: anywhere }
.facts dt { color: var(--muted-foreground); font-weight: normal }
.facts dt, .facts dd { margin: 0 }

.my-work { --gap: 0.625rem }
.my-work h3 { margin-top: 0.25rem; color: var(--muted-foreground); font-size: 0.875rem }

.tomb-card .list > li { flex-wrap: wrap; align-items: center; gap: 0.5rem }
.tomb-card .list > li > div { flex: 1 0 9rem }
.tomb-card .list > li > :is(.check-in, .checked-in) { flex: 1 0 100% }

/* The logbook has many columns, and its person-hours come last. */
@media (min-width: 62rem) {
  .logbook table { font-size: 0.8125rem }
  .logbook :is(th, td) { padding-inline: 0.375rem }
  .logbook th, .logbook th * { white-space: normal }
}
.logbook td .row { flex-wrap: wrap; gap: 0.125rem 0.5rem }
.recorded small { display: block }
.joined-later { margin: 0; padding: 0; list-style: none }

/* The warnings stay in view however far a screen is scrolled, so nothing else may stick under them. */
.overdue-warnings { position: sticky; top: 3.25rem; z-index: 3; max-height: 30dvh; overflow-y: auto; background: var(--background) }
.overdue-warnings > strong { display: block }
.shell:has(.overdue-warnings) :is(.panel-first > :first-child, .space-editor) { position: static }
html:has(.overdue-warnings) { scroll-padding-top: calc(3.25rem + 30dvh) }
