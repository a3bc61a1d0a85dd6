@import "stet/look";

@palette { color: #e8b866; gray: cool }

:root {
  --serif: "Iowan Old Style", "Palatino Linotype", Palatino, Georgia, "Liberation Serif", serif;
  --font-heading: var(--serif);
  --radius: 10px;
  --night: #12152b;
  --dusk: #1d2140;
  --line: #363b63;
  --moonlight: #f3ecdc;
  --mist: #aeb1cf;
  --gold: #e8b866;
  --ember: #ff9d85;
  --moss: #9fcf8a;
}

html, body { background: var(--night) }

main {
  display: grid;
  grid-template-columns: minmax(0, 1fr);
  gap: 1rem;
  /* In a short window the picture shrinks, so that the report and the main button still fit. */
  max-width: clamp(58rem, (100dvh - 16rem) * 16 / 9 + 27.5rem, 100rem);
  margin: 0 auto;
  padding: 0.9rem 1.5rem 3rem;
  background: none;
  color: var(--moonlight);
}

main > header {
  display: flex;
  flex-wrap: wrap;
  align-items: center;
  justify-content: space-between;
  min-height: 2.25rem;
}

main > header .row { --gap: 0; margin-left: auto }

h1, h2, h3 { font-family: var(--serif); font-weight: 500; letter-spacing: 0 }
h1 { margin: 0; font-size: 1.65rem; font-style: italic }

.play { display: grid; grid-template-columns: minmax(0, 1fr) 23.5rem; gap: inherit }
.view, .panel { background: var(--dusk); border-radius: 14px }
.view { overflow: hidden }
.stage { display: block; width: 100%; height: auto }

/* The panel of choices */

.panel { display: flex; flex-direction: column; gap: 1rem; padding: 1.25rem; outline: none }
.panel h2 { font-size: 1.6rem; line-height: 1.15 }
.panel > p { margin: 0; font: 1.1rem/1.45 var(--serif) }
.panel > .lost-season { padding: 0.8rem; border: 1px solid var(--gold); border-radius: var(--radius); font: 0.85rem/1.45 var(--font-sans) }
.lost-season + h2 { margin-top: 0 }
.lost-season strong { display: block; color: var(--gold) }
.tonight small { font-size: 1rem; color: var(--mist) }
.panel > .weather-note { color: var(--mist); font-size: 1rem; font-style: italic }
.tonight p { color: var(--mist) }

.picker { display: grid; gap: 0.35rem; min-width: 0; margin: 0; padding: 0; border: 0 }
.picker legend { margin-bottom: 0.35rem; padding: 0; font-size: 0.9rem; font-weight: 600 }
.picker small { color: var(--mist); font-size: 0.8rem }
.picker .segmented { display: flex; width: 100%; background: var(--night) }
.picker button { flex: auto; min-height: 2.25rem; padding-inline: 0.4rem; font-size: 0.85rem; color: var(--mist); white-space: normal }
.picker button[aria-pressed="true"] { background: var(--moonlight); color: var(--night) }

.moves { display: grid; gap: 0.5rem; margin-top: auto }
.moves button { min-height: 2.75rem; font-size: 1rem }
.moves button:not(.primary) { background: none; border: 1px solid var(--gold); color: var(--gold) }
.moves .primary { background: var(--gold); color: var(--night) }
.moves small { color: var(--mist); font-size: 0.8rem }

/* Only the main button's label changes, so neither button moves during a film. */
.nights { display: grid; grid-template-columns: 1fr auto; gap: inherit }
.nights button { padding-inline: 0.6rem; white-space: normal }

.low-weight {
  display: grid;
  gap: 0.5rem;
  padding: 0.8rem;
  border: 1px solid var(--ember);
  border-radius: var(--radius);
  background: #43242f;
  font-size: 0.85rem;
}

.low-weight h3 { color: var(--ember); font-size: 1.2rem }
.low-weight button { min-height: 2.5rem; border: 0; background: var(--ember); color: var(--night) }

dialog h2 { font-size: 1.4rem }
dialog { background: var(--dusk); border-color: var(--line) }

/* The morning report */

/* The least height keeps the main button from moving as the report's text changes. */
.report { display: grid; align-content: start; min-height: 11rem; gap: 0.7rem; padding: 0.9rem 1.25rem 1rem }
.report:not(:has(.readings)) { min-height: 0 }
.account { margin: 0; font: 1.2rem/1.35 var(--serif) }
.findings { display: flex; flex-wrap: wrap; align-items: center; justify-content: space-between; gap: 0.6rem }
.readings { display: flex; flex-wrap: wrap; gap: 0.5rem 2.5rem; margin: 0 }
.readings dt { font-size: 0.75rem; color: var(--mist) }
.readings dd { margin: 0; font-weight: 600 }

.advice { padding-top: 0.6rem; border-top: 1px solid var(--line); font: italic 1.02rem/1.35 var(--serif); outline: none }
.advice .link { color: var(--mist); font: inherit }
.advice strong { margin-right: 0.6rem; color: var(--gold); font: 0.75rem var(--font-sans) }

/* The notebook */

.journal {
  --ink: #3a3029;
  --faint: #75685a;
  --ruling: #d9cdb4;
  --amber: #c98a2b;
  --leaf: #4d8f45;
  --background: #f5eedc;
  --card: #f5eedc;
  --border: var(--ruling);
  display: grid;
  grid-template-columns: minmax(0, 1fr);
  gap: 0.75rem;
  padding: 1rem 1.5rem 1.5rem;
  border-radius: 14px;
  background: var(--background);
  color: var(--ink);
}

.journal h2 { font-size: 1.4rem; font-style: italic }
.journal :is(table, thead, tr, th, td) { background: var(--background) }
.journal td { white-space: normal }
.journal td .too-light { color: #a0402c; white-space: nowrap }
.journal .link { min-width: 10rem; justify-content: start; text-align: start }

.chart svg { display: block; width: 100%; aspect-ratio: 1000 / 274; min-height: 274px }
.chart text { fill: var(--faint); font-size: 11px }
.chart path { fill: none; stroke-linejoin: round }
.chart .rule { stroke: var(--ruling) }
.chart path.door { stroke: var(--faint); stroke-dasharray: 4 4 }
.chart .weights { stroke: var(--ink); stroke-width: 1.5 }
.chart .truth { stroke: #6f8fc4; stroke-width: 1.5 }
.chart rect.too-light { fill: #f1d9c9 }
.chart text.too-light { fill: #a0402c }

.legend { display: flex; flex-wrap: wrap; gap: 0.2rem 1.2rem; margin: 0; padding: 0; list-style: none; font-size: 0.8rem }
.legend li { margin: 0 }
.legend li::before { content: ""; display: inline-block; width: 0.7rem; height: 0.7rem; margin-right: 0.4rem; border-radius: 2px; background: var(--mark) }
.legend .weighed::before { border-radius: 50% }
.legend .truth::before { height: 2px; vertical-align: middle; background: #6f8fc4 }

.weighed { --mark: var(--ink); fill: var(--mark) }
.taken { --mark: var(--amber); fill: var(--mark) }
.left { --mark: var(--ruling); fill: var(--mark) }
.untouched { --mark: var(--leaf); fill: var(--mark) }

/* The spring visit */

.nature { padding-left: 0.8rem; border-left: 2px solid var(--gold); font: 1rem/1.4 var(--serif) }
.nature strong { color: var(--gold) }
.panel > h3 { margin-top: 0.5rem; font: 600 0.85rem var(--font-sans) }
.grounds { display: grid; grid-template-columns: auto 1fr; gap: 0.4rem 0.8rem; margin: 0; font-size: 0.85rem }
.grounds dt { color: var(--mist) }
.grounds dd { display: flex; align-items: center; gap: 0.5rem; margin: 0 }
.grounds span { height: 0.8rem; border-radius: 3px; background: var(--moss) }
.grounds .shelf span { background: var(--gold) }

/* The ringing book */

.book { width: min(40rem, 94vw); max-width: none }
.book header { display: flex; align-items: center; justify-content: space-between; gap: 0.5rem }
.book h3 { font-size: 1.15rem }
.book :is(table, thead, tr, th, td) { background: var(--dusk); border-color: var(--line) }
.book td:last-child { white-space: normal }
.lost-book { display: flex; align-items: center; justify-content: space-between; gap: 0.6rem; padding: 0.5rem 0.8rem; border: 1px solid var(--gold); border-radius: var(--radius); font-size: 0.85rem }
.lost-book p { margin: 0 }
.lost-book strong { color: var(--gold) }
.lost-book button { flex: none }
.natures { display: grid; gap: 0.7rem }
.natures dt { display: flex; align-items: center; gap: 0.7rem; color: var(--gold); font: 1.1rem var(--serif) }
.natures dd { margin: 0; color: var(--mist); font-size: 0.9rem }
.book .counts { margin: 0; color: var(--mist); font: italic 0.95rem/1.35 var(--serif) }
.gone-wild { display: inline-flex; align-items: center; gap: 0.25rem; color: var(--moss); font: 0.8rem var(--font-sans) }

/* Pellets */

.pellet { gap: 0.6rem; border: 1px solid var(--line); background: none }
.pellet.unopened { border-color: var(--gold); color: var(--gold) }
.pellet::before { content: ""; flex: none; width: 1.3rem; height: 0.75rem; border-radius: 50%; background: #8d8072; rotate: -20deg }

.tray { width: min(44rem, 94vw, 118dvh); max-width: none }
.tray canvas { display: block; width: 100%; height: auto; border-radius: var(--radius); cursor: crosshair; touch-action: none }
.tray footer { display: flex; flex-wrap: nowrap; align-items: center; justify-content: space-between; gap: 1rem; min-height: 3.8rem }
.tray footer p { margin: 0; font: 1.05rem/1.3 var(--serif) }
.tray footer button { flex: none; background: var(--gold); color: var(--night) }

@media (max-width: 56rem) {
  main { gap: 0.6rem; padding: 0.6rem 0.6rem 2rem }
  h1 { font-size: 1.25rem }
  .play { grid-template-columns: minmax(0, 1fr) }
  .report { padding-inline: 1rem }
  .journal, .book { padding: 1rem }
  .book :is(th, td) { padding-inline: 0.35rem }
  .panel { padding: 1rem; gap: 0.75rem }
  .account { font-size: 1.05rem }
  .readings { column-gap: 1.25rem; font-size: 0.9rem }
}
