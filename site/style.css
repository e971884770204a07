@import "stet/look";

@palette { color: #7a2231; gray: warm }

:root {
  --font-heading: "Iowan Old Style", "Palatino Linotype", Palatino, Georgia, "Liberation Serif", serif;
  --font-size: 1rem;
  --radius: 6px;
}

h2, h3 { font-family: var(--font-heading); font-size: 1.25rem }
h2 small { font-weight: 400 }

.brand { font-family: var(--font-heading); font-size: 1.3rem }
.my-name { max-width: 40vw; overflow: hidden; text-overflow: ellipsis; white-space: nowrap }

.list small { white-space: normal }
.slim { max-width: 30rem }
.pair { display: grid; grid-template-columns: repeat(auto-fit, minmax(12rem, 1fr)); gap: 1rem; align-items: start }

.porch { padding-block: 4rem 2rem }
.sign-in { width: 100%; max-width: 24rem; margin-inline: auto }
.sign-in hgroup { display: grid; justify-items: center; text-align: center }
.sign-in hgroup svg { width: 2.5rem; height: 2.5rem; color: var(--primary-text) }
.signed-out { visibility: hidden }
.sign-in-again { width: 26rem; border: 0; background: none; box-shadow: none }
.sign-in-again[open] { display: grid; gap: 1rem }
.sign-in-again > .row { order: -1 }
.sign-in-again::backdrop { background: var(--background) }
fieldset[name=code] { display: contents }

.numeral {
  display: inline-grid; place-items: center; flex: none; width: 2rem; height: 2rem;
  border: 1px solid var(--border); border-radius: 50%;
  font-family: var(--font-heading); font-weight: 600; color: var(--primary-text);
}

/* The rules */
.rules-form > section { display: grid; grid-template-columns: 14rem minmax(0, 38rem); gap: 1rem 2rem; padding-block: 1.5rem .5rem; border-top: 1px solid var(--border) }
.rules-form > footer { max-width: 54rem }
.labeled { display: grid; gap: .375rem }
.round-row { display: grid; grid-template-columns: auto 1fr 1fr; gap: .5rem; align-items: center }
.round-row select { min-width: 0 }
.rule-place { flex: none; font-family: var(--font-heading); font-weight: 600; color: var(--primary-text) }
.rounds .figure { max-width: 7rem; text-align: end }
.provisions { display: grid; gap: .375rem; padding-inline-start: 1.25rem }
.name-lists { --column-width: 13rem }
.names, .ineligible { display: grid; gap: .25rem; padding: 0; list-style: none }
.ineligible small { display: block }
@media (max-width: 50rem) {
  .rules-form > section { grid-template-columns: minmax(0, 1fr) }
  .round-row { grid-template-columns: auto 1fr }
  .round-row .numeral { grid-row: span 2 }
}

/* The chapter room */
.panel > header { display: flex; align-items: center; justify-content: space-between; gap: 1rem }
.panel h2 { font-size: 1.5rem }
.field-names { columns: 13rem; padding: 0; list-style: none; font-family: var(--font-heading); font-size: 1.125rem; line-height: 1.8 }
.chapter { display: grid; grid-template-columns: minmax(0, 3fr) minmax(0, 2fr); gap: 2rem; align-items: start }
.closing { padding-top: 1rem; border-top: 1px solid var(--border) }
.notice { display: grid; justify-items: center; gap: .5rem; padding: 2rem 1rem; text-align: center }
.notice > svg { width: 2.5rem; height: 2.5rem; color: var(--primary-text); stroke-width: 1.25 }
.notice > * { margin: 0 }
.terms p { margin: 0 }
:is(.motion, .paper-notice) .stack { --gap: .5rem; min-width: 0; overflow-wrap: anywhere }
:is(.motion, .paper-notice) .stack > * { margin: 0 }
.offers button, .ballot button { max-width: 100%; height: auto; white-space: normal; overflow-wrap: anywhere }
.carried, .away { overflow-wrap: anywhere }
.carried { outline: none; scroll-margin-top: 5rem } /* The margin clears the page's header. */
.carried h3 { font-size: 1.75rem; color: var(--primary-text) }
@media (max-width: 55rem) {
  .chapter { grid-template-columns: minmax(0, 1fr) }
}

.ballot { max-width: none }
.ballot [role=alert] { scroll-margin-bottom: 10rem } /* to clear a phone's menu and any notice */
.ballot fieldset { border: 0; padding: 0 }
.ballot legend { margin-bottom: .75rem; padding: 0; font: italic 1.25rem var(--font-heading) }
.ballot-names { display: grid; grid-template-columns: repeat(auto-fill, minmax(15rem, 1fr)); gap: .5rem }
.ballot-names label {
  display: flex; align-items: center; gap: .75rem; padding: .75rem 1rem; cursor: pointer;
  border: 1px solid var(--border); border-radius: var(--radius); font: 1.125rem var(--font-heading);
}
.ballot-names label:has(:checked) { border-color: var(--primary); background: color-mix(in srgb, var(--primary) 10%, transparent) }
.ballot-names label:has(:disabled) { color: var(--muted-foreground); cursor: not-allowed }
.ballot-names .blank { border-style: dashed; font-style: italic }

/* Two rows face each other across an aisle, with the seniors at the top. */
.choir > header { display: flex; align-items: baseline; justify-content: space-between; gap: 1rem }
.stalls { display: grid; grid-template-columns: 1fr 1fr; gap: .375rem min(1.5rem, 2vw); padding: 0; list-style: none }
.stalls li {
  display: flex; align-items: center; gap: .5rem; min-height: 2.5rem; padding: .25rem .5rem;
  border: 1px solid var(--border); border-radius: 1.25rem 3px 3px 1.25rem;
  color: var(--muted-foreground); font-size: .875rem; line-height: 1.2; overflow-wrap: anywhere;
  transition: background .4s, color .4s;
}
.stalls li:nth-child(even) { flex-direction: row-reverse; text-align: end; border-radius: 3px 1.25rem 1.25rem 3px }
.stalls svg, .stalls em { flex: none }
.stalls .voted { border-color: transparent; background: color-mix(in srgb, var(--primary) 12%, transparent); color: var(--primary-text) }

/* Counts */
.results { display: grid; grid-template-columns: repeat(auto-fill, minmax(min(100%, 26rem), 1fr)); gap: 1rem; align-items: start }
.result > header { display: grid; justify-content: start; gap: 0 }
.count { display: grid; gap: .25rem }
.count p { font-size: .875rem }
.bars { display: grid; grid-template-columns: minmax(9.5rem, 1fr) minmax(0, 1fr) 3ch; column-gap: .75rem; margin-bottom: .5rem; padding: 0; list-style: none }
.bars li { display: grid; grid-column: 1 / -1; grid-template-columns: subgrid; align-items: center; min-height: 2rem; line-height: 1.2 }
.bars .name { padding-block: .25rem; overflow-wrap: anywhere }
.bars .votes { text-align: end; font-weight: 600; font-variant-numeric: tabular-nums }
.bars .track { position: relative; align-self: stretch; display: grid; align-items: center; background: linear-gradient(var(--muted) 0 0) center / 100% .75rem no-repeat }
.bars .fill { height: .75rem; background: color-mix(in srgb, var(--primary) 45%, var(--background)) }
.bars .mark { position: absolute; inset-block: 0; margin-inline-start: -1px; border-inline-start: 2px solid var(--foreground) }
.bars .winner .name { font-weight: 600 }
.bars .winner .fill { background: var(--primary) }
.bars .blank .name { color: var(--muted-foreground); font-style: italic }
.bars .blank .fill { background: var(--input) }
.bars * { print-color-adjust: exact }

.proclamation { display: grid; justify-items: center; gap: .75rem; padding: 3rem 1.5rem; text-align: center; outline: 1px solid var(--border); outline-offset: -.6rem; overflow-wrap: anywhere }
.proclamation > svg { width: 3rem; height: 3rem; color: var(--primary-text); stroke-width: 1.25 }
.proclamation h2 { font-size: clamp(1.75rem, 5vw, 2.75rem); color: var(--primary-text) }
.proclamation > * { margin: 0 }
.proclamation p { font: 1.125rem var(--font-heading) }

/* The record */
.record-outcome { font: 1.5rem var(--font-heading); color: var(--primary-text) }
.votes-table tr:has(.total) { --row-background: var(--muted); color: var(--muted-foreground) }
.minutes, .attendance, .held-under { display: grid; grid-template-columns: auto minmax(0, 1fr); gap: .375rem 1.5rem; padding: 0; list-style: none }
.minutes li, .attendance li, .held-under li { display: grid; grid-column: 1 / -1; grid-template-columns: subgrid; overflow-wrap: anywhere; break-inside: avoid }
.signatures { display: none }
@media (max-width: 40rem) {
  .minutes, .attendance, .held-under { grid-template-columns: minmax(0, 1fr) }
}
@media print {
  .screen-only, .shell > header { display: none }
  main, .votes-table td:first-child { overflow-wrap: anywhere }
  .votes-table { break-inside: avoid }
  .signatures { display: grid; grid-template-columns: repeat(3, 1fr); gap: 0 2rem; break-inside: avoid }
  .signatures p { margin-top: 4rem; border-top: 1px solid }
}
