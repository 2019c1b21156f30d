@import "stet/look";

/* The build works out the page's colors from this one. */
@palette { color: #2f6b5a; gray: warm }

:root { --radius: 0.625rem }

.account { display: flex; align-items: center; gap: 0.5rem; color: inherit; text-decoration: none }
.short-form { max-width: 28rem }

.sign-in { width: 100%; max-width: 24rem; margin-inline: auto }
.signed-out { visibility: hidden }
.sign-in-again { width: 26rem; border: 0; background: none; box-shadow: none }
.sign-in-again[open] { display: grid; gap: 1rem }
.sign-in-again > .row { order: -1 }
.sign-in-again::backdrop { background: var(--background) }
fieldset[name=code] { display: contents }

/* Signing in */
.welcome { display: grid; grid-template-columns: repeat(auto-fit, minmax(min(20rem, 100%), 1fr)); align-items: center; gap: 2rem 3rem; align-content: center; max-width: 62rem; min-height: 90dvh; margin-inline: auto; padding: 1.5rem }
.welcome p { margin: 0 }
.sign-in button { width: 100% }
.pitch { display: grid; gap: 1rem }
.pitch .brand { display: flex; align-items: center; gap: 0.5rem; color: var(--primary-text); font-weight: 700 }
.pitch .headline { font-size: 2.25rem; font-weight: 700; letter-spacing: -0.02em; line-height: 1.15 }
.pitch .how-it-works { grid-template-columns: 1fr; gap: 1rem; margin: 0; padding-top: 0.5rem; border: 0 }
@media (max-width: 48rem) {
  .pitch { display: contents }
  .pitch .headline { font-size: 1.625rem }
  .pitch .how-it-works { order: 1 }
  .welcome { grid-template-columns: 1fr; gap: 1.25rem }
}

/* The floor, and a desk's tile */
:root { --wood: light-dark(#f1e4cf, #3b3226); --wood-edge: light-dark(#dcc7a4, #574936); --ink-on-wood: light-dark(#4d3a1c, #f0e2c8) }
.floor { display: grid; gap: 1.5rem; align-content: start; min-width: 0 }
.floor-filters { display: flex; flex-wrap: wrap; align-items: center; gap: 0.375rem }
.floor-filters input { flex: 0 1 15rem; width: auto; margin-inline-end: 0.375rem }
.floor-filters button { border-radius: 2rem }
.floor-filters [aria-pressed=true] { background: var(--primary); border-color: var(--primary); color: var(--primary-foreground) }
.area h2 { margin: 0 0 0.625rem; font-size: 1rem }
.area ul { display: grid; grid-template-columns: repeat(auto-fill, minmax(9.5rem, 1fr)); gap: 0.75rem; margin: 0; padding: 0; list-style: none }
.area li { display: grid; margin: 0; min-width: 0 }
.desk { position: relative; display: flex; flex-direction: column; align-items: stretch; justify-content: start; gap: 0; min-width: 0; height: auto; padding: 0; border: 1px solid var(--wood-edge); border-radius: var(--radius); background: var(--card); text-align: start; font-weight: normal; white-space: normal }
button.desk:hover { border-color: var(--primary); box-shadow: 0 2px 8px rgb(0 0 0 / 0.1) }
.desk-top { display: flex; flex-wrap: wrap; align-items: center; justify-content: space-between; gap: 0.125rem 0.5rem; padding: 0.5rem 0.625rem; border-radius: calc(var(--radius) - 1px) calc(var(--radius) - 1px) 0 0; background: var(--wood); color: var(--ink-on-wood) }
.desk-name { font-weight: 700; overflow-wrap: anywhere }
.desk-features, .desk-features span { display: flex; gap: 0.25rem }
.desk-features svg { width: 0.9375rem; height: 0.9375rem }
.desk-owner { display: flex; align-items: center; gap: 0.5rem; padding: 0.5rem 0.625rem; font-size: 0.875rem; line-height: 1.2 }
.desk-owner-name { min-width: 0; overflow-wrap: anywhere }
.desk-owner .avatar, .empty-chair { flex: none; width: 1.75rem; height: 1.75rem }
.empty-chair { border: 1.5px dashed var(--input); border-radius: 50% }
.desk:has(.mine) { border-color: var(--foreground); box-shadow: 0 0 0 1px var(--foreground) }
.desk-note { padding: 0 0.625rem 0.5rem; color: var(--muted-foreground); line-height: 1.3; overflow-wrap: anywhere }

.desk:has(.empty-chair) { border-style: dashed; background: none }
.desk:has(.empty-chair) .desk-top { background: none; color: var(--muted-foreground) }
.desk[aria-pressed=true] { border-color: var(--primary); box-shadow: 0 0 0 1px var(--primary) }
.desk[aria-pressed=true] .desk-top { background: var(--primary); color: var(--primary-foreground) }
.desk-tag { position: absolute; inset: auto -0.375rem -0.5rem auto; padding: 0 0.5rem; border-radius: 1rem; background: var(--foreground); color: var(--background); font-size: 0.75rem; font-weight: 600; line-height: 1.25rem }
.rank { display: grid; flex: none; place-items: center; min-width: 1.625rem; height: 1.625rem; border-radius: 1rem; background: var(--primary); color: var(--primary-foreground); font-size: 0.8125rem; font-weight: 700 }

/* Ranking */
.ranking-board { display: grid; gap: 1.5rem 2rem; align-items: start }
.ranking { display: grid; gap: 0.75rem }
.ranking h2 { margin: 0; font-size: 1.125rem }
.ranking-heading { display: flex; flex-wrap: wrap; align-items: center; justify-content: space-between; gap: 0.5rem }
.ranking .empty { padding: 1.25rem 1rem }
.on-hold { display: grid; gap: 0.5rem }
.choice, .ranking-floor { display: flex; flex: 1; align-items: center; gap: 0.625rem; min-width: 0 }
.choice > div, .ranking-floor > div { display: grid; flex: 1; min-width: 0; line-height: 1.3; overflow-wrap: anywhere }
.ranking-floor { padding: 0.625rem 0.75rem; border-radius: var(--radius); background: var(--wood); color: var(--ink-on-wood) }
.ranking-floor svg { width: 1.375rem; height: 1.375rem }
@media (min-width: 56rem) {
  .ranking-board { grid-template-columns: 1fr 20rem }
  .ranking { position: sticky; top: 4.5rem; order: 1; max-height: calc(100dvh - 5.5rem); overflow-y: auto }
}

.how-it-works { display: grid; grid-template-columns: repeat(auto-fit, minmax(14rem, 1fr)); gap: 1.5rem 2rem; margin-block-start: 1.5rem; padding: 1.75rem 0 0; border-top: 1px solid var(--border); list-style: none }
.how-it-works li { display: grid; grid-template-columns: auto 1fr; align-content: start; gap: 0.25rem 0.625rem; margin: 0 }
.how-it-works svg { width: 1.25rem; height: 1.25rem; align-self: center; color: var(--primary-text) }
.how-it-works h2 { margin: 0; font-size: 1rem }
.how-it-works p { grid-column: 2; color: var(--muted-foreground); font-size: 0.875rem }

/* Results */
.results-top { display: grid; grid-template-columns: repeat(auto-fit, minmax(min(24rem, 100%), 1fr)); align-items: center; gap: 1.5rem 2.5rem }
.results-top .stats { grid-template-columns: repeat(3, auto) }
.outcome { display: grid; gap: 0.375rem; padding: 1.25rem 1.5rem; border-radius: calc(var(--radius) * 1.5); background: var(--wood); color: var(--ink-on-wood) }
.outcome.is-better { background: var(--primary); color: var(--primary-foreground) }
.outcome h2 { margin: 0; color: inherit; font-size: 1.375rem }
.outcome details { --muted-foreground: currentColor; padding: 0; border: 0; font-size: 0.875rem }
.outcome summary { display: flex; justify-content: start; align-items: center; gap: 0.375rem; padding: 0.25rem 0; color: inherit; font-weight: normal }
.outcome li::marker { color: inherit }
.next-move { position: sticky; top: 4rem; z-index: 1; display: grid; grid-template-columns: 1fr auto; align-items: center; gap: 0.75rem 1rem; box-shadow: 0 4px 16px rgb(0 0 0 / 0.07) }
.next-move.is-mine { border-color: var(--primary); box-shadow: 0 0 0 1px var(--primary), 0 4px 16px rgb(0 0 0 / 0.07) }
.next-move > div { display: grid }
.next-move small { color: var(--muted-foreground) }
.next-move strong { font-size: 1.125rem; line-height: 1.3 }
.next-move progress { grid-column: 1 / -1; width: 100% }
.loop { display: grid; grid-template-columns: 13.5rem 1fr; grid-template-rows: auto 1fr; gap: 0.5rem 2.5rem; break-inside: avoid }
.loop-heading { padding-inline: 0.625rem; display: flex; align-items: center; gap: 0.75rem }
.loop h2 { margin: 0; font-size: 1.125rem }
.loop ol { margin: 0; padding: 0; list-style: none }
.loop li { display: grid; grid-template-columns: auto minmax(7rem, 15rem) minmax(10rem, 1fr) 5rem; align-items: center; gap: 0.125rem 0.75rem; min-height: 2.75rem; margin: 0; padding: 0.375rem 0.625rem; border-radius: var(--radius) }
.loop li[aria-current] { background: var(--muted); font-weight: 600 }
.called-off ol, .is-made .step-person { color: var(--muted-foreground) }
.step-number { display: grid; place-items: center; min-width: 1.625rem; height: 1.625rem; border: 1px solid var(--input); border-radius: 1rem; font-size: 0.8125rem; font-weight: 600 }
.is-made .step-number { border-color: var(--primary); background: var(--primary); color: var(--primary-foreground) }
.step-end { display: flex; align-items: center; justify-content: end; gap: 0.25rem; color: var(--primary-text) }
.desk-chip { display: inline-block; padding: 0.0625rem 0.5rem; border: 1px solid var(--wood-edge); border-radius: 0.375rem; background: var(--wood); color: var(--ink-on-wood); font-size: 0.875rem; font-weight: 600 }
.desk-chip.spare { border-style: dashed; background: none; font-weight: normal }
.loop-diagram { grid-area: 1 / 1 / 3; width: 13.5rem; height: 13.5rem; align-self: start; justify-self: center; color: var(--input) }
.loop-diagram .made { color: var(--primary-text) }
.loop-diagram path { fill: none; stroke: currentColor; stroke-width: 2 }
.loop-diagram polygon { fill: currentColor }
.loop-diagram circle { fill: var(--wood); stroke: var(--wood-edge) }
.loop-diagram .mine circle { stroke: var(--foreground); stroke-width: 2 }
.loop-diagram text { fill: var(--ink-on-wood); font-weight: 700; text-anchor: middle; dominant-baseline: central }
.loop-diagram .loop-size { fill: var(--muted-foreground); font-size: 13px; font-weight: normal }
.called-off .loop-diagram { opacity: 0.5 }
@media print {
  /* A printed list is for the office wall, so it leaves out what's private. */
  .outcome, .next-move, main button { display: none }
}
@media (max-width: 48rem) {
  .loop { grid-template-columns: 1fr }
  .loop-diagram { grid-area: auto }
  .next-move { position: static; grid-template-columns: 1fr }
  .loop li { grid-template-columns: auto 1fr auto; padding-inline: 0.375rem }
  .step-number, .step-end { grid-row: span 2 }
  .step-desks { grid-area: 2 / 2 }
}

/* Forms */
.desk-dialog { width: 32rem; text-align: start }
.field-pair { display: grid; grid-template-columns: repeat(auto-fit, minmax(11rem, 1fr)); gap: 1rem }
.feature-boxes { display: grid; grid-template-columns: repeat(auto-fit, minmax(11rem, 1fr)); gap: 0.5rem }
.feature-boxes label { display: flex; align-items: center; gap: 0.5rem }
footer .start { margin-inline-end: auto }
.desk-dialog[open] { display: grid; gap: 1rem }
.desk-dialog > * { margin-block: 0 }
.seat-form { display: flex; flex-flow: row wrap; align-items: center; gap: 0.625rem; padding: 0.875rem; border-radius: var(--radius); background: var(--wood) }
form.seat-form { align-items: end }
.seat-form label { flex: 1 }
.seat-form input { width: 100% }
form.seat-form button { align-self: end }
.seat-form button { border: 1px solid var(--wood-edge); background: var(--card) }
.seat-form > :is(small, .form-error) { order: 1; flex-basis: 100% }

/* A screen that has just one thing to say */
.notice { display: grid; justify-items: center; gap: 0.75rem; max-width: 32rem; margin: 3rem auto; text-align: center }
.notice > svg { width: 3rem; height: 3rem; color: var(--primary-text) }
.notice > * { margin-block: 0 }
.notice > p { color: var(--muted-foreground) }

.person { display: flex; align-items: center; gap: 0.625rem }
.person > div { display: grid; min-width: 0; line-height: 1.3 }
.person strong { font-weight: 600 }
.history a { font-weight: 600 }
