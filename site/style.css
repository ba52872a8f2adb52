@import "stet/look";
@palette { color: #4d7c2a; gray: warm }

:root {
  --font-heading: "Iowan Old Style", "Palatino Linotype", Palatino, Georgia, serif;
  --radius: 12px;
  --paper: #fffaf0;
  --soil: #33402a;
  --gold: #ffe9a8;
  --keen: #3f9a2c;
  --curious: #4b9cf5;
  --wary: #dc3d43;
}

html, body { height: 100%; overflow: hidden; }
main { position: fixed; inset: 0; display: grid; grid-template: minmax(0, 1fr) auto / minmax(0, 1fr); }

/* The hillside */

.stage { position: relative; background: #bfe0f2; }
canvas { position: absolute; inset: 0; width: 100%; height: 100%; touch-action: none; cursor: pointer; }
canvas.washing { cursor: crosshair; }
.aim { display: none; position: absolute; width: 22px; height: 22px; translate: -50% -50%; border: 3px solid #fff; border-radius: 50%; box-shadow: 0 0 0 2px var(--soil), inset 0 0 0 2px var(--soil); pointer-events: none; }
canvas:focus-visible + .aim { display: block; }
.no-gpu { position: absolute; inset: 45% 0 auto; text-align: center; }

/* The job and the controls float over the sky. */

.stage > header { position: absolute; inset: 10px 12px auto; display: flex; flex-wrap: wrap; gap: 6px; justify-content: space-between; align-items: start; pointer-events: none; }
.stage > header > * { pointer-events: auto; }
.job { display: flex; gap: 18px; align-items: center; padding: 5px 16px; border-radius: 14px; background: var(--paper); box-shadow: 0 2px 10px #0003; white-space: nowrap; }
.job h1 { display: grid; font-size: 1.15rem; line-height: 1.2; margin: 0; }
.job small { font: 0.72rem/1.2 var(--font-sans); color: var(--muted-foreground); }
.figure { display: grid; grid-template-columns: auto auto; align-items: center; line-height: 1.2; font-variant-numeric: tabular-nums; }
.figure .food-picture { grid-row: span 2; margin-right: 6px; }
.figure.pay { grid-template-columns: minmax(3em, auto); }
.purse { display: grid; min-width: 3em; padding: 2px 10px; border-radius: 9px; background: var(--gold); line-height: 1.2; font-variant-numeric: tabular-nums; }
.purse small { font: 0.72rem/1.2 var(--font-sans); color: var(--soil); }

.controls { display: flex; flex-wrap: wrap; gap: 6px; justify-content: end; margin-left: auto; }
.stage .zoomable-buttons { position: static; gap: 6px; }
.stage > header button { box-shadow: 0 2px 8px #0003; }
.stage > header button:not(.primary) { background: var(--paper); }
.stage > header button[aria-pressed="true"] { background: var(--soil); color: var(--paper); }

/* News mustn't get in the way of leading a herd. */
.toasts { --toasts-inset: 54px 12px auto auto; pointer-events: none; }
.toast { padding-block: 0.3rem; background: var(--paper); font-size: 0.85rem; pointer-events: none; }
.toast button { pointer-events: auto; }

dialog { --background: var(--paper); --card: var(--paper); background: var(--paper); }
dialog h2 { font: 700 1.4rem var(--font-heading); }
.help { width: 48rem; font-size: 0.9rem; }
.help p, .help li { max-width: none; }
.key { display: flex; flex-wrap: wrap; gap: 4px 14px; }
.key i { display: inline-block; width: 20px; height: 8px; margin-right: 5px; border-radius: 4px; }
.plants { display: grid; grid-template-columns: repeat(auto-fit, minmax(17rem, 1fr)); gap: 6px 18px; }
.plants p { display: grid; grid-template-columns: 30px 1fr; gap: 8px; align-items: center; margin: 0; }
.help dl.shortcuts { display: block; columns: 13rem; }
.book { width: 73rem; }
.book .more { display: flex; gap: 6px; align-items: center; justify-content: end; max-width: none; font-weight: 700; }
.book td { padding-block: 0.25rem; }
.ledger { width: 32rem; }
.ledger td { padding-block: 0.25rem; }
.star-count { color: #a87400; }
.farm { display: flex; gap: 12px; align-items: center; max-width: none; padding: 10px 14px; border-radius: 12px; background: var(--gold); font-family: var(--font-heading); font-size: 1.05rem; }
.farm svg { flex: none; width: 2rem; height: 2rem; color: #c25a3c; }
.bill { width: 26rem; }
.bill h2, .stopped h2, .market h1 { outline: none; }
.bill dl { display: grid; gap: 0.3rem; }
.bill dl div { display: flex; align-items: baseline; justify-content: space-between; }
.bill dl div:last-child { padding-top: 0.4rem; border-top: 1px solid var(--border); font-weight: 700; }
.stars { display: grid; grid-template-columns: repeat(3, 1fr); gap: 8px; color: var(--muted-foreground); font-size: 0.8rem; text-align: center; }
.stars > span { display: grid; gap: 2px; align-content: start; justify-items: center; }
.stars .earned { color: var(--foreground); }
.stars svg { width: 2.4rem; height: 2.4rem; color: #c9c2ad; }
.stars .earned svg { color: #c98a00; fill: #ffc933; }

/* The herds */

main > footer { padding: 0 12px 10px; background: var(--soil); }

/* Its height is fixed, so that the hillside doesn't jump when the words change. */
.advice { display: grid; place-content: center; height: 36px; max-width: none; margin: 0; color: var(--paper); line-height: 1.2; text-align: center; }
.advice.urgent { color: #ffc2a8; font-weight: 700; }
.herds { display: grid; grid-template-columns: repeat(4, minmax(0, 340px)); gap: 10px; justify-content: center; }
.toggenburg { --ribbon: #e5484d; }
.saanen { --ribbon: #3b8df0; }
.bagot { --ribbon: #b05cf0; }
.guernsey { --ribbon: #14b8a6; }

button.herd {
  display: grid;
  grid-template-columns: 58px auto 1fr;
  align-items: baseline;
  gap: 0 8px;
  height: 74px;
  padding: 5px 10px 8px 6px;
  border-left: 6px solid var(--ribbon);
  border-radius: 10px;
  background: #e9e4d0;
  text-align: left;
}
button.herd:hover { background: var(--paper); }
button.herd[aria-pressed="true"] { background: var(--paper); box-shadow: 0 0 0 3px var(--ribbon); }
.herd strong { font: 700 1.05rem/1.4 var(--font-heading); }
.herd small { text-align: right; white-space: nowrap; }
.goat-picture { grid-row: span 2; align-self: center; width: 58px; }

.opinions { grid-column: 2 / -1; display: grid; grid-template-columns: repeat(6, minmax(0, 1fr)); gap: 5px; }
.opinion { display: grid; justify-items: center; gap: 2px; }
.food-picture { width: 30px; max-width: 100%; }
.opinion:not(.liked) .food-picture { opacity: 0.45; }
.bar { display: flex; width: 100%; height: 7px; overflow: hidden; border-radius: 4px; background: #0002; }
.bar > span { transition: width 0.4s; }
.keen { background: var(--keen); }
.curious { background: var(--curious); }
.wary { background: var(--wary); }

/* The market */

.stage[hidden] { display: none; }
.market { grid-row: 1 / -1; display: grid; grid-template: "sky sky" auto "stalls till" minmax(0, 1fr) / minmax(0, 1fr) 16rem; }
.market > header { grid-area: sky; display: flex; gap: 10px; align-items: center; }
.stalls { grid-area: stalls; overflow-y: auto; }
.till { grid-area: till; }

@media (max-width: 1000px) {
  button.herd { grid-template-columns: auto 1fr; }
  .herd .goat-picture { display: none; }
  .herd strong { font-size: 0.9rem; }
  .herd small { font-size: 0.7rem; }
  .opinions { grid-column: 1 / -1; gap: 3px; }
}

@media (max-width: 700px) {
  .job { flex: 1 0 100%; gap: 8px; justify-content: space-between; padding: 5px 10px; font-size: 0.8rem; }
  .job h1, .figure .food-picture { display: none; }
  .figure { grid-template-columns: auto; }
  .advice { height: 52px; font-size: 0.8rem; }
  .stage .zoomable-buttons { margin-left: auto; }
  .toasts { --toasts-inset: 132px 12px auto; }
  .herds { grid-template-columns: repeat(2, minmax(0, 1fr)); gap: 8px; }
}

/* A low, wide window has too little sky for the job and the controls, so they stand beside the hill. */
@media (min-width: 701px) and (max-height: 560px) and (min-aspect-ratio: 7/4) {
  .stage { display: grid; grid-template: "job hill controls" minmax(0, 1fr) "job hill zoom" auto / 132px minmax(0, 1fr) 124px; background: var(--soil); }
  canvas, .aim { grid-area: hill; }
  .stage > header { display: contents; }
  .job { grid-area: job; flex-direction: column; gap: 0; align-items: start; justify-content: space-evenly; margin: 8px 8px 0; padding: 0 8px; }
  .job h1 { font-size: 0.9rem; }
  .figure { font-size: 0.8rem; }
  .controls { grid-area: controls; align-self: start; justify-content: start; margin: 8px 8px 0; }
  .controls button:not(.icon) { width: 100%; }
  .stage .zoomable-buttons { grid-area: zoom; margin: 0 8px; }
  .stage > header .controls button[aria-pressed="true"] { box-shadow: 0 0 0 2px var(--paper); }
  .toasts { --toasts-inset: 0 130px auto auto; }
  .bill { width: 40rem; padding-block: 0.75rem; }
  .bill dl { gap: 0; }
  .stars > span { display: flex; gap: 6px; align-items: center; }
  .stars svg { width: 1.6rem; height: 1.6rem; }
}
