@import "stet/look";
@palette { color: #4d7c2a; gray: warm }

:root {
  --font-heading: "Iowan Old Style", "Palatino Linotype", Palatino, Georgia, serif;
  --radius: 12px;
  --paper: #fffaf0;
  --soil: #33402a;
  --gold: #ffe9a8;
  --keen: #3f9a2c;
  --curious: #4b9cf5;
  --wary: #dc3d43;
}

html, body { height: 100%; overflow: hidden; }
main { position: fixed; inset: 0; display: grid; grid-template: minmax(0, 1fr) auto / minmax(0, 1fr); }

/* The hillside */

.stage { position: relative; background: #bfe0f2; }
canvas { position: absolute; inset: 0; width: 100%; height: 100%; touch-action: none; cursor: pointer; }
canvas.washing { cursor: crosshair; }
.aim { display: none; position: absolute; width: 22px; height: 22px; translate: -50% -50%; border: 3px solid #fff; border-radius: 50%; box-shadow: 0 0 0 2px var(--soil), inset 0 0 0 2px var(--soil); pointer-events: none; }
canvas:focus-visible + .aim { display: block; }
.no-gpu { position: absolute; inset: 45% 0 auto; text-align: center; }

/* The job and the controls float over the sky. */

.stage > header { position: absolute; inset: 10px 12px auto; display: flex; flex-wrap: wrap; gap: 6px; justify-content: space-between; align-items: start; pointer-events: none; }
.stage > header > * { pointer-events: auto; }
.job { display: flex; gap: 18px; align-items: center; padding: 5px 16px; border-radius: 14px; background: var(--paper); box-shadow: 0 2px 10px #0003; white-space: nowrap; }
.job h1 { display: grid; font-size: 1.15rem; line-height: 1.2; margin: 0; }
.job small { font: 0.72rem/1.2 var(--font-sans); color: var(--muted-foreground); }
.figure { display: grid; grid-template-columns: auto auto; align-items: center; line-height: 1.2; font-variant-numeric: tabular-nums; }
.figure .food-picture { grid-row: span 2; margin-right: 6px; }
.figure.pay { grid-template-columns: minmax(3em, auto); }
.purse { display: grid; min-width: 3em; padding: 2px 10px; border-radius: 9px; background: var(--gold); line-height: 1.2; font-variant-numeric: tabular-nums; }
.purse small { font: 0.72rem/1.2 var(--font-sans); color: var(--soil); }

/* In any layout, the job drops its pictures in a window that's narrow, or that has sky for only one
   row and not the width for all of it. In a narrow one it drops its title too. */
@media (width <= 700px), (width <= 1200px) and (561px <= height <= 700px) {
  .figure { grid-template-columns: auto; }
  .figure .food-picture { display: none; }
}
@media (width <= 700px) {
  .job { font-size: 0.8rem; }
  .job h1 { display: none; }
  .job .purse { padding-inline: 5px; }
}

.controls { display: flex; flex-wrap: wrap; gap: 6px; justify-content: end; margin-left: auto; }
.stage .zoomable-buttons { position: static; gap: 6px; }
.stage > header button:not([role=menuitem]) { box-shadow: 0 2px 8px #0003; }
.stage > header button:where(:not([role=menuitem])):not(.primary) { background: var(--paper); }
.stage > header button[aria-pressed="true"] { background: var(--soil); color: var(--paper); }

/* News mustn't get in the way of leading a herd. */
.toasts { --toasts-inset: 54px 12px auto auto; pointer-events: none; }
.toast { padding-block: 0.3rem; background: var(--paper); font-size: 0.85rem; white-space: pre-wrap; pointer-events: none; }
.toast button { pointer-events: auto; }

/* The dialogs */

dialog { --background: var(--paper); --card: var(--paper); background: var(--paper); }
dialog h2 { font: 700 1.4rem var(--font-heading); }
.help { width: 48rem; font-size: 0.9rem; }
.help p, .help li { max-width: none; }
.key { display: flex; flex-wrap: wrap; gap: 4px 14px; }
.key i { display: inline-block; width: 20px; height: 8px; margin-right: 5px; border-radius: 4px; }
.plants { display: grid; grid-template-columns: repeat(auto-fit, minmax(17rem, 1fr)); gap: 6px 18px; }
.plants p { display: grid; grid-template-columns: 30px 1fr; gap: 8px; align-items: center; margin: 0; }
.help dl.shortcuts { display: block; columns: 13rem; }
.book { width: 75rem; }
.book .more { display: flex; gap: 6px; align-items: center; justify-content: end; max-width: none; font-weight: 700; }
.book td { padding-block: 0.25rem; }
.name { min-width: 0; overflow-x: clip; white-space: pre-wrap; overflow-wrap: anywhere; line-height: 1.15; text-align: left; }
.goat-name { display: flex; gap: 2px; align-items: center; justify-content: space-between; }
.goat-name button { flex: none; color: var(--muted-foreground); }
#name-form { display: grid; grid-template-columns: 1fr 1fr; gap: 4px; padding: 3px 0 3px 3px; }
#name-form input, #name-form p { grid-column: 1 / -1; width: 100%; min-width: 0; margin: 0; }
#name-form p { color: #b3261e; font-size: 0.8rem; line-height: 1.2; white-space: normal; }
#name-form p:empty { position: absolute; }
#name-form button { width: 100%; padding-inline: 0; }
.ledger { width: 32rem; }
.ledger tr { --row-background: var(--paper); }
.ledger th { background: var(--paper); }
.star-count { color: #a87400; }
.farm { display: flex; gap: 12px; align-items: center; max-width: none; padding: 10px 14px; border-radius: 12px; background: var(--gold); font-family: var(--font-heading); font-size: 1.05rem; }
.farm svg { flex: none; width: 2rem; height: 2rem; color: #c25a3c; }
.bill { width: 26rem; }
.bill h2, .stopped h2, .market h1 { outline: none; }
.bill dl { display: grid; gap: 0.3rem; }
.bill dl div { display: flex; align-items: baseline; justify-content: space-between; }
.bill dl div:last-child { padding-top: 0.4rem; border-top: 1px solid var(--border); font-weight: 700; }
.stars { display: grid; grid-template-columns: repeat(3, 1fr); gap: 8px; color: var(--muted-foreground); font-size: 0.8rem; text-align: center; }
.stars > span { display: grid; gap: 2px; align-content: start; justify-items: center; }
.stars .earned { color: var(--foreground); }
.stars svg { width: 2.4rem; height: 2.4rem; color: #c9c2ad; }
.stars .earned svg { color: #c98a00; fill: #ffc933; }

/* The herds */

main > footer { padding: 0 12px 10px; background: var(--soil); }

/* Its height is fixed, so that the hillside doesn't jump when the words change. */
.advice { display: grid; place-content: center; height: 36px; max-width: none; margin: 0; color: var(--paper); line-height: 1.2; text-align: center; }
.advice.urgent { color: #ffc2a8; font-weight: 700; }
.herds { display: grid; grid-template-columns: repeat(4, minmax(0, 340px)); gap: 10px; justify-content: center; }

/* A card and a pen are given their herd's color as --ribbon, from art/goats.stet. */
button.herd {
  display: grid;
  grid-template-columns: 58px auto 1fr;
  align-items: baseline;
  gap: 0 8px;
  height: 74px;
  padding: 5px 10px 8px 6px;
  border-left: 6px solid var(--ribbon);
  border-radius: 10px;
  background: #e9e4d0;
  text-align: left;
}
button.herd:hover { background: var(--paper); }
button.herd[aria-pressed="true"] { background: var(--paper); box-shadow: 0 0 0 3px var(--ribbon); }
.herd strong { font: 700 1.05rem/1.4 var(--font-heading); }
.herd small { text-align: right; white-space: nowrap; }
.goat-picture { grid-row: span 2; align-self: center; width: 58px; }

.opinions { grid-column: 2 / -1; display: grid; grid-template-columns: repeat(6, minmax(0, 1fr)); gap: 5px; }
.opinion { display: grid; justify-items: center; gap: 2px; }
.food-picture { width: 30px; max-width: 100%; }
.opinion:not(.liked) .food-picture { opacity: 0.45; }
.bar { display: flex; width: 100%; height: 7px; overflow: hidden; border-radius: 4px; background: #0002; }
.bar > span { transition: width 0.4s; }
.keen { background: var(--keen); }
.curious { background: var(--curious); }
.wary { background: var(--wary); }

/* In any layout, a card drops its goat when there's little width. */
@media (width <= 1000px) {
  button.herd { grid-template-columns: auto 1fr; }
  .herd .goat-picture { display: none; }
  .herd strong { font-size: 0.9rem; }
  .herd small { font-size: 0.7rem; }
  .opinions { grid-column: 1 / -1; gap: 3px; }
}

/* The hill's layouts

   A window gets just one of these, the first that it fits. Sideways is 7:4 or wider.

   Small   Sideways, 640 to 700px wide, and at least 360px high. The job and the controls stand beside
           the hill, and the cards take two rows.
   Side    Sideways, over 700px wide, and at most 560px high, which leaves too little sky for the job and
           the controls, so they stand beside the hill. A finger's buttons need more sky, so a touch
           screen that's 5:3 or wider also gets this from there up to 1200×700.
   Narrow  At most 700px wide. The job has a row of the sky to itself, and the cards take two rows.
   Wide    Any other. The job and the controls float over the sky, by the rules above.

   fitting.tests measures the hill in each. */

/* Narrow */
@media (width <= 700px) and ((width < 640px) or (height < 360px) or (aspect-ratio < 7/4)) {
  .job { flex: 1 0 100%; gap: 8px; justify-content: space-between; padding: 5px 10px; }
  .stage .zoomable-buttons { margin-left: auto; }
  .advice { height: 52px; font-size: 0.8rem; }
  .herds { grid-template-columns: repeat(2, minmax(0, 1fr)); gap: 8px; }

  /* News starts below the job and the buttons. */
  .toasts { --toasts-inset: 132px 12px auto; }
}

/* Side and Small. 561px is just the first height that's over 560px. */
@media (height <= 560px) and ((width >= 701px) or ((width >= 640px) and (height >= 360px))) and (aspect-ratio >= 7/4),
  (width <= 1200px) and (561px <= height <= 700px) and (pointer: coarse) and (aspect-ratio >= 5/3) {
  canvas, .aim { grid-area: hill; }
  .stage > header { display: contents; }
  .job { grid-area: job; flex-direction: column; gap: 0; align-items: start; justify-content: space-evenly; }
  .figure, .job .purse { font-size: 0.8rem; }
  .controls { grid-area: controls; align-self: start; justify-content: start; }
  .controls button:not(.icon) { width: 100%; }
  .stage > header .controls button[aria-pressed="true"] { box-shadow: 0 0 0 2px var(--paper); }
  .stage .zoomable-buttons { grid-area: zoom; }

  /* The bill spreads out, so that it needs less height. */
  .bill { width: 40rem; padding-block: 0.75rem; }
  .bill > * { margin-block: 0 0.35rem; }
  .bill p { max-width: none; }
  .bill dl { grid-template-columns: 1fr 1fr; gap: 0 2rem; }
  .bill dl div:last-child { grid-column: 1 / -1; }
  .farm { padding-block: 4px; }
  .stars > span { display: flex; gap: 6px; align-items: center; }
  .stars svg { width: 1.6rem; height: 1.6rem; }

  /* Side */
  @media (width > 700px) {
    /* The column holds its buttons two to a row. After a job, a finger's make five rows of 44px and the
       zoom's one of 32px. With 6px between rows, 8px above, and 120px for the advice and the cards,
       that takes 410px. In any less height, they go three to a row. */
    :root { --controls-width: 124px; }
    @media (pointer: coarse) and (width >= 701px) and (height <= 409px) {
      :root { --controls-width: 160px; }
    }

    .stage { display: grid; grid-template: "job hill controls" minmax(0, 1fr) "job hill zoom" auto / 132px minmax(0, 1fr) var(--controls-width); background: var(--soil); }
    .job { margin: 8px 8px 0; padding: 0 8px; }
    .job h1 { font-size: 0.9rem; }
    .controls { margin: 8px 8px 0; }
    .stage .zoomable-buttons { margin: 0 8px; }

    /* News keeps to the left of the buttons. */
    .toasts { --toasts-inset: 0 calc(var(--controls-width) + 6px) auto auto; }
  }

  /* Small. The cards leave little height, so the controls run down beside the advice too. */
  @media (width <= 700px) {
    :root { --zoom-width: 42px; --controls-width: 150px; }
    main:has(> footer) {
      grid-template: "job hill zoom controls" minmax(0, 1fr) "advice advice advice controls" 32px "herds herds herds herds" auto / 100px minmax(0, 1fr) var(--zoom-width) var(--controls-width);
      background: var(--soil);
    }
    .stage, main > footer { display: contents; }
    .no-gpu { grid-area: hill; color: var(--paper); }
    .job { margin: 6px 6px 0; padding: 0 6px; }
    .figure, .job .purse { line-height: 1.05; }
    .controls { gap: 4px 6px; margin: 6px 6px 0 0; }
    .controls .icon { flex: 1 0 44px; }
    .stage .zoomable-buttons { flex-direction: column; align-self: start; margin: 6px 5px 0; }
    .advice { grid-area: advice; height: auto; padding-inline: 6px; font-size: 0.75rem; }
    .herds { grid-area: herds; grid-template-columns: repeat(2, minmax(0, 1fr)); gap: 6px 8px; padding: 0 12px 6px; }

    /* News keeps to the left of both columns of buttons. */
    .toasts { --toasts-inset: -6px calc(var(--zoom-width) + var(--controls-width) + 4px) auto auto; }
    .toast { padding-block: 0; }
  }
}

/* The market */

.stage[hidden] { display: none; }
.market { grid-row: 1 / -1; display: grid; grid-template: "sky sky" 140px "stalls till" minmax(0, 1fr) / minmax(0, 1fr) 17rem; background: linear-gradient(#86b455 140px, #5f9140); }
.market > header { grid-area: sky; position: relative; isolation: isolate; display: flex; gap: 6px; align-items: start; justify-content: space-between; padding: 10px 12px; background: linear-gradient(#8cc4ee, #e2f1f4); }
.fair-picture { position: absolute; inset: auto 0 0; z-index: -1; width: 100%; height: 120px; }
.market .sign { display: flex; gap: 18px; align-items: center; padding: 5px 6px 5px 16px; border-radius: 14px; background: var(--paper); box-shadow: 0 2px 10px #0003; white-space: nowrap; }
.market h1 { display: grid; margin: 0; font-size: 1.15rem; line-height: 1.2; }
.market h1 small { font: 0.72rem/1.2 var(--font-sans); color: var(--muted-foreground); }
.market nav { display: flex; gap: 6px; }
.market nav button { background: var(--paper); box-shadow: 0 2px 8px #0003; }

/* The stalls have a layer of their own. Without it, a software GPU takes seconds to paint their pictures. */
.stalls { grid-area: stalls; position: relative; display: grid; grid-template-columns: repeat(auto-fit, minmax(min(27rem, 100%), 1fr)); grid-auto-rows: max-content; gap: 12px; padding: 6px 12px 12px; overflow-y: auto; will-change: scroll-position; }
.legend { grid-column: 1 / -1; max-width: none; margin: 0; padding: 4px 12px; border-radius: 10px; background: var(--soil); color: var(--paper); font-size: 0.85rem; text-align: center; }
.legend > span { display: inline-block; margin-left: 0.6em; }

.pen, .till { --background: var(--paper); --card: var(--paper); border-radius: 14px; background: var(--paper); box-shadow: 0 2px 10px #0004; }
.pen { display: flex; flex-direction: column; overflow: clip; }

/* Each pen has an awning with a scalloped edge, in its herd's color. */
.pen > header {
  z-index: 1;
  display: flex;
  align-items: center;
  justify-content: space-between;
  margin-bottom: -10px;
  padding: 6px 12px 14px;
  background: repeating-linear-gradient(90deg, var(--ribbon) 0 28px, var(--paper) 0 56px);
  mask: linear-gradient(#000 0 0) 0 0 / 100% calc(100% - 10px) no-repeat, radial-gradient(14px 10px at top, #000 96%, #0000) 0 100% / 28px 10.5px repeat-x;
}
.pen > header > * { margin: 0; padding: 1px 12px; border-radius: 8px; background: var(--paper); box-shadow: 0 1px 4px #0005; }
.pen h2 { font: 700 1.1rem/1.4 var(--font-heading); }
.strength { font-size: 0.85rem; font-weight: 700; }
.paddock {
  display: flex;
  align-items: end;
  justify-content: center;
  height: 72px;
  padding: 0 8px 5px;
  background:
    linear-gradient(#0000 30px, #b98f5c 0 34px, #0000 0 42px, #b98f5c 0 46px, #0000 0),
    repeating-linear-gradient(90deg, #0000 0 25px, #8a6240 0 31px, #0000 0 56px) 0 25px / 100% 29px no-repeat,
    linear-gradient(#bfe0f2, #e2f1f4 44px, #9cc463 0, #76a848);
}
.paddock > span { flex: 0 1 54px; min-width: 0; transform-origin: bottom; }
.paddock .goat-picture { display: block; width: 100%; }
.paddock .gap { filter: brightness(0); opacity: 0.18; }

.pen .data-table { border: 0; border-radius: 0; }
.pen tr { --row-background: var(--paper); }
.pen table { width: 100%; min-width: 0; table-layout: fixed; }
.pen th, .pen td { height: auto; padding: 1px 0; text-align: center; }
.pen thead th { padding-top: 4px; background: var(--paper); font-size: 0.7rem; line-height: 1.1; white-space: normal; vertical-align: top; }
.pen thead th:first-child { width: 8.2rem; padding: 4px 12px; text-align: left; vertical-align: bottom; }
.pen thead th:last-child { padding-right: 3px; }
.pen thead .food-picture { display: block; width: 24px; margin: auto; }
.pen tr:has(input:not(:checked)) { --row-background: #ece6d4; }
.pen tr:has(input:not(:checked)) .name { color: var(--muted-foreground); text-decoration: line-through; }
.pen .badge { padding-inline: 5px; }
.goat { display: flex; gap: 7px; align-items: center; min-height: 28px; padding-left: 12px; }
.fresh { display: flex; color: #a87400; }
.raider { display: inline-flex; vertical-align: middle; }
.raider svg { color: #8f1d16; fill: #f0362c; }
.badge.seen { background: #dcebfd; color: #1a5fb4; }

.offer { display: flex; gap: 4px 10px; align-items: center; justify-content: space-between; }
.offer > span:first-child { display: grid; line-height: 1.25; }
.offer small { color: var(--muted-foreground); font-size: 0.75rem; }
.pen .offer { padding: 6px 12px; background: #f3ecd6; }
.stepper { display: flex; flex: none; align-items: center; }
.stepper button { background: #fff; box-shadow: 0 0 0 1px #0003; }
.stepper output { width: 2em; font-weight: 700; text-align: center; }

.till { grid-area: till; align-self: start; display: grid; gap: 12px; max-height: calc(100% - 18px); margin: 6px 12px 12px 0; padding: 14px; overflow-y: auto; }
.till .offer { flex-wrap: wrap; row-gap: 8px; }
.till dl { display: grid; gap: 4px; margin: 0; padding-top: 10px; border-top: 1px solid var(--border); }
.till dl div { display: flex; align-items: baseline; justify-content: space-between; }
.till dd { margin: 0; font-size: 1.1rem; font-weight: 700; font-variant-numeric: tabular-nums; }
#refusals { order: 1; margin: 0; color: #b3261e; font-size: 0.85rem; line-height: 1.25; }
#refusals:empty { position: absolute; }
main:has(.market) .toasts { --toasts-inset: 54px auto auto 12px; }

/* In any layout, the market is set tighter when there's little width. */
@media (width <= 700px) {
  .market .sign { gap: 10px; padding-left: 12px; }
  .market nav button { padding-inline: 8px; }
  .stalls { padding-inline: 8px; }
  .pen thead th { font-size: 0.55rem; }
  .pen thead th:first-child { width: 7.2rem; font-size: 0.7rem; }
  .goat { gap: 5px; padding-left: 8px; font-size: 0.85rem; }
  .till { align-items: center; }
  .till dl { justify-content: space-between; border: 0; }
  .till dl div { line-height: 1.2; }
}

/* The market's layouts

   A window gets just one of these, the first that it fits.

   Low     At least 560px wide, and at most 560px high. The till has the whole right side.
   Narrow  At most 700px wide. The till is a bar under the stalls.
   Wide    Any other. The till is a card beside the stalls, by the rules above. */

/* Low */
@media (width >= 560px) and (height <= 560px) {
  .market { grid-template: "sky till" 64px "stalls till" minmax(0, 1fr) / minmax(0, 1fr) 15rem; }
  .market > header { padding-block: 8px; }
  .fair-picture { height: 64px; }
  .till { align-self: stretch; grid-template-columns: 1fr; align-content: start; gap: 8px; max-height: none; margin: 0; padding: 10px 12px; border-radius: 0; }
  .till dl { gap: 0; padding-top: 4px; }
  #refusals { font-size: 0.75rem; }
}

/* Narrow */
@media (width <= 700px) and ((width < 560px) or (height > 560px)) {
  .market { grid-template: "sky" 120px "stalls" minmax(0, 1fr) "till" auto / minmax(0, 1fr); }
  .fair-picture { height: 80px; }
  .till { grid-template-columns: 1fr auto; gap: 6px 16px; max-height: none; margin: 0; padding: 8px 12px; border-radius: 14px 14px 0 0; }
  .till .offer, #refusals { grid-column: 1 / -1; flex-wrap: nowrap; }
  .till dl { display: flex; padding: 0; }
  .till dl div { display: grid; }
}
