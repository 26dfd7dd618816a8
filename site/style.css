@import "stet/look";

@palette { color: #e6a52e; gray: warm }

:root {
  --font-heading: "Iowan Old Style", "Palatino Linotype", Palatino, Georgia, serif;
  --panel: #221a18;
  --cream: #f5ead2;
  --faded: #c2b09a;
  --saffron: #f2bb4b;
  --rule: #ffffff1f;
}

/* The labels have only the room inside the cloth's border, which doesn't grow with the browser's
   font. So they're measured in --usual-rem, which is a rem at the usual font size, and a larger font
   mustn't shrink the cloth under them. test/labels.py checks that they still fit. */

:root {
  --usual-rem: 16px;

  /* A cloth this wide has its labels at full size. A query can't read a variable, so the one for
     smaller labels repeats it, and the two have to change together. */
  --roomy-cloth: 704px;

  /* What the frame takes at the usual font size. Each has to change with the rems that it names. */
  --usual-panel: calc(22 * var(--usual-rem));  /* The 22rem of main's second column. */
  --usual-height: calc(36 * var(--usual-rem));  /* main's min-height. */
  --usual-margins: calc(3 * var(--usual-rem));  /* The 3rem that .spread leaves on the table. */
  --usual-toolbar: calc(4 * var(--usual-rem));  /* Its buttons' 3.2rem, and twice its 0.4rem. */
}

body { background: var(--panel) }

/* The frame: the printing table on the left, and a panel down the right. The panel only grows with
   the font once the table has room for the cloth's largest labels. */

main {
  --beside-roomy-cloth: calc(100vw - var(--roomy-cloth) - var(--usual-margins));
  display: grid;
  grid-template:
    "table header" auto
    "table order" auto
    "table tray" minmax(0, 1fr)
    "tools tray" auto / minmax(0, 1fr) min(22rem, max(var(--usual-panel), var(--beside-roomy-cloth)));
  height: 100dvh;
  min-height: 36rem;
  color: var(--cream);
  background: var(--panel);
}

main:where(:has(.back-to-best)) { grid-template-areas: "table header" "table order" "table tray" "tools best" }
main > header { grid-area: header; padding: 1.25rem 1.25rem 1rem }
main > header > .row { --gap: 0.4rem; margin-top: 0.9rem }

h1 { font-size: 2.3rem; line-height: 1; color: var(--saffron) }
h1 span { display: block; margin-top: 0.3rem; font-size: 1.25rem; font-style: italic; font-weight: 400; color: var(--cream) }
h2 { font: 600 1.35rem var(--font-heading) }
h2 small { font: 400 0.85rem var(--font-sans); color: var(--faded) }

.toasts { --toasts-inset: auto 1rem 1rem auto }
main:has(.back-to-best) .toasts { --toasts-inset: auto 1rem 4rem auto }

/* The table, and the cloth on it, which is as large as will fit. */

.table {
  grid-area: table;
  display: grid;
  place-items: center;
  container-type: size;
  background:
    repeating-linear-gradient(0deg, #0000 0 2px, #00000014 2px 4px),
    repeating-linear-gradient(90deg, #0000 0 2px, #00000014 2px 4px),
    radial-gradient(#65503f, #362923);
}

.spread { position: relative; container: spread / inline-size; width: min(100cqw - 3rem, (100cqh - 3rem) * var(--ratio)) }

/* The cloth is at least as wide as it would be at the usual font size, up to where its labels stop
   growing. 896px is where two columns begin at that size. It isn't the same breakpoint as the 56rem
   below, which moves with the font: with a larger one, this also holds in a single column. If either
   changes, keep this one at 16 times the other. */

@media (width >= 896px) {
  .spread {
    --room-across: calc(100vw - var(--usual-panel) - var(--usual-margins));
    --room-down: calc(max(100svh, var(--usual-height)) - var(--usual-toolbar) - var(--usual-margins));
    min-width: min(var(--roomy-cloth), var(--room-across), var(--room-down) * var(--ratio));
  }
}

#cloth {
  display: block;
  width: 100%;
  height: auto;
  aspect-ratio: var(--ratio);
  box-shadow: 0 2px 3px #0008, 0 12px 36px #0007;
  cursor: pointer;
  touch-action: pinch-zoom;
  -webkit-tap-highlight-color: transparent;
}

/* The report, which lies in the middle of the cloth, just inside the border. No row or column is
   ever smaller than its labels, so they can't overlap, even in a font that's too wide to fit. */

.report {
  /* The canvas is --units across. Of those, each edge has `margin` (1, in rules/layout.stet), then
     `band_depth` (4, in rules/blocks.stet), and then a little that's kept clear. */
  --inset-units: calc(1 + 4 + 0.35);

  /* These three shrink together. The advice leaves --beside-advice for the upright tags on its left
     and right, so that has to hold two tags' thickness, and a gap for each. */
  --tag-type: calc(0.8 * var(--usual-rem));
  --label-gap: calc(0.3 * var(--usual-rem));
  --beside-advice: calc(5 * var(--usual-rem));

  position: absolute;
  inset: 0;
  container: field / size;
  display: grid;
  grid-template:
    max-content minmax(min-content, 1fr) max-content /
    minmax(min-content, 1fr) max-content minmax(min-content, 1fr);
  place-content: center;
  gap: var(--label-gap);
  padding: calc(100% * var(--inset-units) / var(--units));
  pointer-events: none;
  user-select: none;
}

.report button { pointer-events: auto }
.report .tag { font-size: var(--tag-type) }

.tag {
  display: flex;
  align-items: center;
  gap: 0.25em;
  width: auto;
  padding-block: 0.25em;
  padding-inline: 0.7em;
  border: 1px solid #0003;
  border-radius: 1em;
  font-size: 0.8rem;
  font-weight: 600;
  white-space: nowrap;
  color: #4c3a2c;
  background: #fffaf0;
}

.tag.good { color: #23491d; background: #e2efcc }
.tag.bad { color: white; background: #b5281f }
.tag[aria-pressed="true"] { box-shadow: 0 0 0 2px #38200f, 0 0 0 4px var(--saffron) }

.corner { margin: 0; white-space: normal }
.before-left { grid-area: 1 / 1; place-self: start }
.on-top { grid-area: 1 / 2; place-self: start center }
.before-top { grid-area: 1 / 3; place-self: start end }
.on-left { grid-area: 2 / 1; place-self: center start }
.on-right { grid-area: 2 / 3; place-self: center end }
.before-bottom { grid-area: 3 / 1; place-self: end start }
.on-bottom { grid-area: 3 / 2; place-self: end center }
.before-right { grid-area: 3 / 3; place-self: end }
.on-left, .on-right { writing-mode: vertical-rl }

.advice {
  grid-area: 2 / 1 / 3 / 4;
  place-self: center;
  display: grid;
  justify-items: center;
  gap: calc(0.6 * var(--usual-rem));
  max-width: min(24 * var(--usual-rem), 100% - var(--beside-advice));
  padding: calc(0.8 * var(--usual-rem)) calc(1.2 * var(--usual-rem));
  border: 3px double #b5332b88;
  border-radius: 3px;
  font: calc(1.15 * var(--usual-rem)) / 1.35 var(--font-heading);
  text-align: center;
  text-wrap: balance;
  color: #38261b;
  background: #fffaf0;
  box-shadow: 0 2px 8px #0003;
}

/* The heights that the look gives a button at the usual font size, for a mouse and for a finger. */

.advice button { min-height: 32px; white-space: normal }

@media (pointer: coarse) {
  .advice button { min-height: 44px }
}

/* The labels shrink with the cloth, in three steps. test/labels.py has a window on each side of the
   two widths, so change those with them. First, below --roomy-cloth, the tags' type is smaller. */

@container spread (width < 704px) {
  .report { --tag-type: calc(0.68 * var(--usual-rem)) }
  .report .tag { min-width: 0; min-height: 0; line-height: 1.2 }
}

/* Then a corner's tag is only a tick or a cross, and the advice's type follows the cloth's width. */

@container spread (width < 544px) {
  .report { --label-gap: calc(0.2 * var(--usual-rem)); --beside-advice: calc(3.6 * var(--usual-rem)) }
  .report .edge { padding-inline: 0.4em; word-spacing: -0.12em }
  .report .corner { padding: 0.1em; white-space: nowrap }
  .tag[aria-pressed="true"] { box-shadow: 0 0 0 1px #38200f, 0 0 0 3px var(--saffron) }
  .edge svg { display: none }
  .corner:not(.good, .bad) { opacity: 0 }
  .corner .verdict { position: absolute; width: 1px; overflow: hidden; clip-path: inset(50%) }
  .advice p { margin: 0 }
  .advice {
    /* Here a cqw measures only what's inside the report's two insets. */
    --cloth-width: calc(100cqw * var(--units) / (var(--units) - 2 * var(--inset-units)));
    max-width: calc(100% - var(--beside-advice));
    padding: calc(0.3 * var(--usual-rem)) calc(0.5 * var(--usual-rem));
    font-size: max(0.75 * var(--usual-rem), 0.03 * var(--cloth-width));
    line-height: 1.2;
  }
}

/* A wide, low cloth on a phone has the least room inside its border. Its tags have the smallest type
   of all, so that the longest still fits upright between two corners. */

@container field (height < 132px) {
  .report .edge { --tag-type: calc(0.63 * var(--usual-rem)); padding-block: 0.1em; padding-inline: 0.3em }
  .advice { margin-block: -2px }
}

/* The order. */

.order { grid-area: order; padding: 1rem 1.25rem; border-top: 1px solid var(--rule) }
.order p { margin: 0.1rem 0 0.7rem; color: var(--faded) }
.order ul { display: grid; gap: 0.4rem; margin: 0; padding: 0 }
.order li { display: flex; align-items: center; gap: 0.5rem; margin: 0 }
.order li svg { width: 1.15rem; height: 1.15rem; color: var(--faded) }
.order b { margin-left: auto; font-variant-numeric: tabular-nums; white-space: nowrap }
.order .granted :is(svg, b) { color: var(--saffron); fill: currentColor }

/* The tray. */

.tray { grid-area: tray; padding: 1rem 1.25rem; border-top: 1px solid var(--rule); overflow-y: auto }
.blocks { display: flex; flex-wrap: wrap; gap: 0.8rem 0.9rem; margin-block: 0.75rem }
.blocks button { display: grid; flex: none; justify-items: center; gap: 0.3rem; width: auto; padding: 0; font-size: 0.8rem; background: none; cursor: grab; user-select: none; touch-action: pan-y pinch-zoom }
.blocks b { margin-left: 0.35em; font-size: 0.95rem; color: var(--saffron) }
.face { width: auto; max-width: none; height: 4.25rem; border-radius: 4px; box-shadow: 0 4px 0 #402513, 0 7px 8px #0009; transition: translate 0.12s }
.blocks button:hover .face { translate: 0 -3px }
.tray p { font-size: 0.8rem; color: var(--faded) }

/* A long list of blocks shrinks to fit the panel. */
@media (width >= 56rem) {
  .blocks:has(> :nth-child(8)) { row-gap: 0.5rem }
  .blocks:has(> :nth-child(8)) .face { height: clamp(3rem, 6dvh, 4.25rem) }
}

.carried { position: fixed; translate: -50% -50%; rotate: -4deg; pointer-events: none }
.carried.flipped { scale: -1 1 }

/* The outcome. */

.outcome { grid-area: tray; padding: 1.25rem; border-top: 1px solid var(--rule); overflow-y: auto }
.outcome p { margin: 0.5rem 0 1rem; font: 1.15rem / 1.4 var(--font-heading) }
.outcome .stars { font-size: 2rem }
.back-to-best { grid-area: best; place-self: center start; margin: 0.75rem 1.25rem }
.stars { display: inline-flex; gap: 0.1em; color: var(--faded) }
.stars svg { display: block; stroke-width: 1.25 }
.stars .earned svg { color: var(--saffron); fill: currentColor }

/* The toolbar. Its arrows turn to point along the side that's being worked on. */

.toolbar { grid-area: tools; display: flex; justify-content: center; padding: 0.4rem }
.toolbar > div { display: flex; padding-inline: 0.5rem }
.toolbar > div + div { border-left: 1px solid var(--rule) }
.toolbar button { flex-direction: column; gap: 0.15rem; height: 3.2rem; padding: 0 0.65rem; font-size: 0.75rem }
.toolbar svg { width: 1.25rem; height: 1.25rem }
.along-right :is(.tool-back, .tool-forward) svg { rotate: -90deg }
.along-top :is(.tool-back, .tool-forward) svg { rotate: 180deg }
.along-left :is(.tool-back, .tool-forward) svg { rotate: 90deg }

/* Each dialog that has a heading. Its footer stays in sight while the rest scrolls. */

dialog.titled { max-width: calc(100vw - 1.5rem) }
dialog.titled:has(footer) { --edge: clamp(0.75rem, 4vw, 1.5rem); padding: var(--edge) var(--edge) 0; scroll-padding-bottom: 5rem }
.titled footer { position: sticky; bottom: 0; margin: 0 calc(-1 * var(--edge)); padding: 0.75rem var(--edge); border-top: 1px solid var(--rule); background: inherit }

/* The shelf of cloths. */

dialog.shelf { width: 58rem }
.swatches { display: grid; grid-template-columns: repeat(auto-fill, minmax(min(11rem, 45%), 1fr)); gap: 0.5rem; margin-bottom: 0.75rem }
.swatches > div { display: grid; align-content: start; justify-items: center; gap: 0.15rem }
.upkeep { display: flex; flex-wrap: wrap; justify-content: center; gap: 0.15rem 0 }
.upkeep button { padding-inline: 0.3rem; font-size: 0.75rem }
.swatches .ghost { color: var(--faded) }
.swatches .plain { display: grid; justify-items: center; gap: 0.2rem; width: 100%; padding: 0.6rem; border-radius: 6px }
.swatches .plain:is(:hover, [aria-current="true"]) { background: var(--rule) }
.swatches canvas { width: 100%; aspect-ratio: 4 / 3; object-fit: contain }
.swatches small { display: flex; align-items: center; gap: 0.6em; font-size: 0.9rem }

/* The order form, and the one that changes a cloth's blocks. */

dialog.titled:has(form) { width: 52rem }
.titled form { gap: 1rem; max-width: none; background: inherit }
.titled fieldset { display: flex; flex-flow: row wrap; gap: 0.4rem; min-width: 0 }
.measures { display: flex; flex-wrap: wrap; align-items: start; gap: 1rem 0.75rem }
.measures > label { flex: 1 1 5rem }
.measures .gaps { flex: 3 1 17rem }
.gaps .pick { flex: 1 1 auto; min-height: 2rem; padding: 0.3rem 0.25rem }

.pick { margin: 0; padding: 0.45rem; border: 1px solid var(--rule); border-radius: 6px; font-size: 0.8rem; font-weight: 400; white-space: nowrap; cursor: pointer }
.pick:hover { background: #ffffff0d }
.pick:has(:checked) { border-color: var(--saffron); background: #f2bb4b1f }
.pick:has(canvas) { display: grid; flex: 1 1 auto; justify-items: center; gap: 0.5rem }
.pick > span, .gaps .pick { display: flex; align-items: center; justify-content: center; gap: 0.4em }
.pick input { margin: 0 }
.pick b { color: var(--saffron) }
.pick .face { height: 3.25rem }
.pick:not(:has(:checked)) .face { opacity: 0.55 }
.made-to-measure .colors { display: grid; grid-template-columns: repeat(auto-fill, minmax(clamp(7.2rem, 23%, 12rem), 1fr)) }
.colors canvas { width: 100%; max-width: 9rem; border-radius: 3px }

.refusal { display: flex; flex: 1 1 20rem; flex-wrap: wrap; align-items: center; gap: 0.5rem 0.75rem; padding-left: 0.75rem; border-left: 3px solid #e0604f }
.refusal p { flex: 1 1 14rem; margin: 0; font-size: 0.875rem }

/* How to play. */

dialog.help { width: 49rem }
.help li + li { margin-top: 0.4rem }
.help b { color: var(--saffron) }
.samples { display: grid; grid-template-columns: repeat(auto-fit, minmax(8.5rem, 1fr)); gap: 0.75rem }
.samples .tag { white-space: normal }
.samples figure { display: grid; align-content: start; justify-items: center; gap: 0.4rem; margin: 0 }
.samples canvas { width: 100%; border-radius: 4px }

/* A narrow window has one column, with the tools and the tray just under the cloth. This breakpoint
   moves with the font, and the tray's above has to match it. */

@media (width < 56rem) {
  main { grid-template: "header" "table" "tools" "tray" "best" "order" 1fr / minmax(0, 1fr); height: auto; min-height: 100dvh }
  main > header { display: flex; flex-wrap: wrap; align-items: center; justify-content: space-between; gap: 0.5rem; padding: 0.7rem 1rem }
  main > header > .row { margin: 0 }
  h1 { font-size: 1.6rem }
  h1 span { display: inline }
  /* A scroll bar takes its room from the table's edges, and not from the cloth and its labels. */
  .table { --table-edge: calc(0.5 * var(--usual-rem)); container-type: normal; padding-block: var(--table-edge) }
  /* However low the window is, the cloth stays tall enough for its labels. */
  .spread { width: min(100%, 100vw - 2 * var(--table-edge), max(58svh, 18 * var(--usual-rem)) * var(--ratio)) }
  .toolbar { container: tools / inline-size; flex-wrap: wrap; padding-inline: 0 }
  .toolbar > div { padding-inline: 0.1rem }
  .toolbar button { min-width: 2.2rem; padding: 0 1.1vw; font-size: 0.68rem }
  .tray, .order, .outcome { padding: 0.8rem 1rem }
  .back-to-best { margin: 0 1rem 0.8rem }
  .face { height: 3.5rem; touch-action: pinch-zoom }
}

/* On the narrowest phones the toolbar's last group wraps, and with a larger font so does the middle
   one. A row mustn't begin with a divider. */

@container tools (width < 22.5rem) {
  .toolbar > div:last-child { border-left: none }
}

@container tools (width < 16rem) {
  .toolbar > div + div { border-left: none }
}

/* In high contrast, the look lets the cloth on the table keep its own colors, as a browser does for
   icons. Ours are for a dark panel, so they give way to the browser's, and a frame marks that cloth. */

@media (forced-colors: active) {
  .swatches .plain[aria-current="true"] { forced-color-adjust: auto; padding: calc(0.6rem - 4px); border: 5px solid Highlight; color: ButtonText }
  .order li svg, .order .granted svg, .stars .earned svg { color: inherit }
}
