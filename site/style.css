@import "stet/look";

/* The build works out the page's colors from this one, a glacial lake's. */
@palette { color: #1f6577; gray: warm }

:root {
  --font-heading: "Iowan Old Style", "Palatino Linotype", Charter, Georgia, serif;
  --radius: 6px;
  --mud: light-dark(#8a7458, #5c4d3b);
  --ash: light-dark(#f4ead2, #e6d9b8);
}

/* A name or a link may be one long word. Tables wrap their own cells, and keep numbers whole. */
main { overflow-wrap: anywhere }
main table { overflow-wrap: break-word }

/* The frame */
.account { display: flex; align-items: center; gap: 0.5rem; color: inherit; text-decoration: none }
.doorway { display: grid; min-height: 100dvh; grid-template-columns: minmax(0, 5fr) minmax(0, 6fr) }
.doorway > main { align-self: center }
.doorway > aside {
  padding: 4rem 3rem;
  color: #fff;
  font-size: 1.15rem;
  /* Water, and then mud with three layers of ash in it. */
  background: linear-gradient(
    to bottom,
    #16434f, #1f6577 42%,
    #7b674e 0 54%, #f4ead2 0 54.8%,
    #6c5943 0 69%, #e6d9b8 0 69.4%,
    #5a4937 0 85%, #d9c9a3 0 86.4%,
    #44372a 0
  );
}
.doorway-name { margin-bottom: 0.75rem; font: 600 2.4rem/1.15 var(--font-heading) }

@media (width < 48rem) {
  .doorway { grid-template: auto 1fr / minmax(0, 1fr) }
  .doorway > main { align-self: start }
  .doorway > aside { padding: 2rem 1.25rem; background: #16434f }
}

/* A form, beside what it would do */
.beside { display: grid; grid-template-columns: 25rem minmax(0, 1fr); gap: 1.25rem; align-items: start }

@media (width < 60rem) {
  .beside { grid-template-columns: minmax(0, 1fr) }
}

/* Signing in */
.sign-in { width: 100%; max-width: 24rem; margin-inline: auto }
.signed-out { visibility: hidden }
.sign-in-again { width: 26rem; border: 0; background: none; box-shadow: none }
.sign-in-again[open] { display: grid; gap: 1rem }
.sign-in-again > .row { order: -1 }
.sign-in-again::backdrop { background: var(--background) }
fieldset[name=name] { display: contents }

/* Forms and tables */
form.short { max-width: 28rem }
.pair { display: grid; grid-template-columns: repeat(2, minmax(0, 1fr)); gap: 1rem; align-items: start }
.titled { font-weight: 500 }
.titled small { display: block; color: var(--muted-foreground); font-weight: 400 }
.notes { max-width: 46rem; white-space: pre-line }

/* Charts. Their ticks and labels hang outside the drawing, in the figure's padding. */
.plot { position: relative; margin: 0; padding: 3rem 8.25rem 0 4rem; font-size: 0.75rem }
.plot svg { overflow: visible }
.plot > svg { display: block; width: 100% }
.plot text { fill: var(--muted-foreground); font-variant-numeric: tabular-nums }
.plot figcaption { margin: 1rem -8.25rem 0 0; color: var(--muted-foreground); font-size: 0.8125rem }
.plot figcaption strong { color: var(--foreground) }
.axis-title { position: absolute; inset: 0 8.25rem auto 5.5rem; max-width: none; color: var(--muted-foreground); text-align: center }
.axis-title.upright { inset: 3rem auto 2rem 0; writing-mode: vertical-rl; rotate: 180deg }
.grid line { stroke: var(--border) }
.age-tick { text-anchor: middle }
.depth-tick { text-anchor: end; dominant-baseline: central }
.labels line { stroke: var(--input) }
.plot .labels text { fill: var(--foreground); dominant-baseline: central }
.present { color: var(--primary-text) }
.plot .stretch { stroke: currentColor; stroke-width: 2 }
.plot .stretch.backward { stroke: var(--destructive); stroke-width: 3 }
.plot .uncertainty { stroke: currentColor; stroke-width: 7; opacity: 0.3 }
.plot circle { fill: currentColor; stroke: var(--card); stroke-width: 1.5 }
.pointer line { stroke: currentColor; stroke-dasharray: 3 3 }

/* A narrow plot labels fewer of its ages. These widths are plot.stet's. */
.core-chart, .effect-chart { container-type: inline-size }
@container (width < 13em) { .age-tick:not([data-widths~="0"]) { display: none } }
@container (13em <= width < 20em) { .age-tick:not([data-widths~="13"]) { display: none } }
@container (20em <= width < 28em) { .age-tick:not([data-widths~="20"]) { display: none } }
@container (28em <= width < 40em) { .age-tick:not([data-widths~="28"]) { display: none } }
@container (40em <= width) { .age-tick:not([data-widths~="40"]) { display: none } }

.core-chart { padding-left: 5.5rem }
.core-chart .depth-tick { translate: -24px }
.mud-column :is(.dated, .undated) { stroke: var(--mud); stroke-width: 18 }
.mud-column .undated { opacity: 0.25 }
.mud-column .guide { stroke: var(--input); stroke-dasharray: 1 4 }
.mud-column rect { fill: var(--ash); stroke: var(--mud); stroke-width: 0.75; translate: 0 -2px }
.mud-column .surface { fill: var(--foreground); stroke: var(--card) }

/* A phone has no room beside the plot, so the markers are only named in the text below it. */
@media (width < 40rem) {
  figure:is(.core-chart, .effect-chart) { padding-right: 1rem; font-size: 0.6875rem }
  .core-chart figcaption { margin: 1rem -1rem 0 -4.5rem }
  .core-chart .axis-title:not(.upright) { right: 1rem }
  .labels { display: none }
  .stats dd { font-size: 1.2rem }
}

/* The form for depths */
.picks { display: grid; gap: 0.75rem; margin: 0; padding: 0; list-style: none }
.picks > li { display: grid; grid-template-columns: minmax(0, 1fr) 7.5rem auto; gap: 0 0.5rem; align-items: center }
.picks .field-error { grid-column: 1 / -1; order: 1 }

/* A revision's effect */
.former { color: var(--input) }
.plot .former .stretch { stroke-width: 1.5; stroke-dasharray: 4 3 }
.legend { display: flex; flex-wrap: wrap; gap: 0.25rem 1.25rem; color: var(--muted-foreground); font-size: 0.8125rem }
.legend .former { color: inherit }
.legend [class]::before { content: ""; display: inline-block; width: 1.5rem; margin-right: 0.5rem; border-top: 2px solid; vertical-align: middle }
.legend .former::before { border-top-style: dashed }
.effects { display: grid; grid-template-columns: repeat(auto-fill, minmax(min(27rem, 100%), 1fr)); gap: 1rem; padding: 0; list-style: none }
.effects > li { align-content: start }
.effects > .backward { border-color: var(--destructive) }
.effects header { display: flex; gap: 0.5rem; align-items: start; justify-content: space-between }
.effect-chart { padding: 1.5rem 8.25rem 0.5rem 2.5rem }
.facts { display: grid; gap: 0.25rem; margin: 0; font-size: 0.8125rem }
.facts > div { display: flex; gap: 1rem; justify-content: space-between }
.facts dt, .evidence dt { color: var(--muted-foreground); font-weight: 400 }
.facts dd { margin: 0; font-variant-numeric: tabular-nums }
.evidence { display: grid; gap: 0.5rem }
.evidence > div { display: grid; grid-template-columns: 8rem minmax(0, 1fr); gap: 1rem; align-items: baseline }
.evidence dd { margin: 0 }
.summary, .history p { max-width: none }
.decision { max-width: 46rem }
.sample-total:not(.muted) { font-weight: 600 }
dialog.shifts { width: 50rem; max-width: calc(100vw - 2rem) }

/* Lists of revisions */
.revisions > li { flex-wrap: wrap; row-gap: 0.375rem }
.revisions > li > :first-child { flex: 1 1 19rem }
.revisions small, .history small { white-space: normal }
.revisions > li > .badges { display: flex; flex: 0 1 auto; flex-flow: row wrap; gap: 0.375rem }
.revisions .badge { height: auto; max-width: 100%; white-space: normal }
.revisions a { font-weight: 500 }

/* A rename may change nothing but the spacing. */
.renames p { white-space: pre-wrap }

/* Dating samples */
.samples { display: grid; grid-template-columns: 15rem minmax(0, 1fr); gap: 1rem 2rem; align-items: start }
.samples textarea { max-height: 20rem }
.sample-list { max-width: 46rem }
.sample-list textarea { min-height: 14rem; max-height: 55dvh }

@media (width < 48rem) {
  .samples { grid-template-columns: minmax(0, 1fr) }
}

/* The overview */
.step { --gap: 0.5rem; text-decoration: none; color: inherit }
.step:hover { border-color: var(--ring) }
.step > svg { width: 1.75rem; height: 1.75rem; color: var(--primary-text) }
.correlation > header { display: flex; flex-wrap: wrap; gap: 0.75rem; align-items: start; justify-content: space-between }
.correlation > input { max-width: 22rem }
.correlation .scroller { overflow-x: auto }
.correlation .plot { padding: 0 0 0.75rem 6rem }
.correlation .mud-column line { stroke-width: 26 }
.core-names { display: grid; grid-auto-columns: minmax(0, 1fr); grid-auto-flow: column; margin-bottom: 0.75rem; font-size: 0.875rem; text-align: center }
.core-names > div, .core-names small { overflow: hidden; padding-inline: 0.25rem; text-overflow: ellipsis; white-space: nowrap }
.links line { stroke-width: 1.5 }
.links .skipping { stroke-dasharray: 3 4; opacity: 0.7 }
.bands rect { translate: -16px -2.5px; stroke: var(--card); stroke-width: 0.75 }
.correlation .surface { translate: -16px -2.5px }
.plot .bands text { fill: var(--foreground); font-weight: 600; paint-order: stroke; stroke: var(--card); stroke-width: 3 }
.faded { opacity: 0.15 }
.layer-keys { display: flex; flex-wrap: wrap; gap: 0.25rem; justify-content: center }
.layer-keys button { height: auto; max-width: 100%; white-space: normal }
.swatch { flex: none; width: 1rem; height: 0.375rem; border-radius: 1px }
