@import "stet/look";
@palette { color: #4d7c2a; gray: warm }

:root {
  --font-heading: "Iowan Old Style", "Palatino Linotype", Palatino, Georgia, serif;
  --radius: 12px;
  --paper: #fffaf0;
  --soil: #33402a;
  --keen: #3f9a2c;
  --curious: #4b9cf5;
  --wary: #dc3d43;
}

html, body { height: 100%; overflow: hidden; }
main { position: fixed; inset: 0; display: grid; grid-template: minmax(0, 1fr) auto / minmax(0, 1fr); }

/* The hillside */

.stage { position: relative; background: #bfe0f2; }
canvas { position: absolute; inset: 0; width: 100%; height: 100%; touch-action: none; cursor: pointer; }
.no-gpu { position: absolute; inset: 45% 0 auto; text-align: center; }

/* The herds */

main > footer { padding: 8px 12px 10px; background: var(--soil); }
.herds { display: grid; grid-template-columns: repeat(4, minmax(0, 340px)); gap: 10px; justify-content: center; }
.toggenburg { --ribbon: #e5484d; }
.saanen { --ribbon: #3b8df0; }
.bagot { --ribbon: #b05cf0; }
.guernsey { --ribbon: #14b8a6; }

button.herd {
  display: grid;
  grid-template-columns: 58px auto 1fr;
  align-items: baseline;
  gap: 0 8px;
  padding: 5px 10px 8px 6px;
  border-left: 6px solid var(--ribbon);
  border-radius: 10px;
  background: #e9e4d0;
  text-align: left;
}
button.herd:hover { background: var(--paper); }
button.herd[aria-pressed="true"] { background: var(--paper); box-shadow: 0 0 0 3px var(--ribbon); }
.herd strong { font: 700 1.05rem/1.4 var(--font-heading); }
.herd small { text-align: right; white-space: nowrap; }
.goat-picture { grid-row: span 2; align-self: center; width: 58px; }

.opinions { grid-column: 2 / -1; display: grid; grid-template-columns: repeat(6, minmax(0, 1fr)); gap: 5px; }
.opinion { display: grid; justify-items: center; gap: 2px; }
.food-picture { width: 30px; max-width: 100%; }
.opinion:not(.liked) .food-picture { opacity: 0.45; }
.bar { display: flex; width: 100%; height: 7px; overflow: hidden; border-radius: 4px; background: #0002; }
.bar > span { transition: width 0.4s; }
.keen { background: var(--keen); }
.curious { background: var(--curious); }
.wary { background: var(--wary); }

@media (max-width: 1000px) {
  button.herd { grid-template-columns: auto 1fr; }
  .herd .goat-picture { display: none; }
  .herd strong { font-size: 0.9rem; }
  .herd small { font-size: 0.7rem; }
  .opinions { grid-column: 1 / -1; gap: 3px; }
}

@media (max-width: 700px) {
  .herds { grid-template-columns: repeat(2, minmax(0, 1fr)); gap: 8px; }
}
