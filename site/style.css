@import "stet/look";

@palette { color: #b5482f; gray: warm }

:root { --font-size: 14px; --radius: 8px; --font-heading: Georgia, "Times New Roman", serif; }
html, body { margin: 0; height: 100%; overflow: hidden; background: #74a257; }
canvas { position: fixed; inset: 0; width: 100%; height: 100%; touch-action: none; cursor: crosshair; }
canvas.looking { cursor: grab; }

/* The bars let the pointer through to the map, everywhere but on their panels. */
.bar { position: fixed; inset-inline: 8px; display: flex; gap: 6px; justify-content: space-between; pointer-events: none; }
header.bar { top: 8px; flex-wrap: wrap; align-items: start; }
footer.bar { bottom: 8px; right: 124px; align-items: end; justify-content: start; }
.panel {
  display: flex; align-items: center; gap: 6px; min-height: 42px; padding: 4px 6px;
  border-radius: 11px; color: #3a2e24; background: #fdf7e9; box-shadow: 0 2px 10px #14281e55;
  pointer-events: auto;
}

.progress { position: relative; gap: 16px; padding-inline: 14px; overflow: hidden; white-space: nowrap; }
.progress h1 { margin: 0; font-size: 17px; }
.progress ul { display: flex; gap: 12px; margin: 0; padding: 0; list-style: none; font-variant-numeric: tabular-nums; }
.progress .urgent { color: #b02e1c; }
.progress progress { position: absolute; inset: auto 0 0; width: 100%; height: 4px; border-radius: 0; }

.surveyor { flex: none; padding-inline: 6px; }
.tools { flex: none; gap: 2px; }
.tools [aria-pressed="true"], .orders [aria-pressed="true"] { color: white; background: var(--primary); }
.foreman:has(.orders) { flex-wrap: wrap; }
.foreman:has(.orders) p { flex: 1 1 18rem; }
.foreman p { margin: 0 8px; line-height: 1.25; }
.foreman button { flex: none; }
.orders { display: flex; flex-wrap: wrap; gap: 6px; align-items: center; justify-content: end; margin-inline-start: auto; }
.toasts { --toasts-inset: auto 1rem 4rem auto; }
main:has(.orders) .toasts { --toasts-inset: auto 1rem 6rem auto; }

.help p { margin-block: 0.7em; }
.legend { display: flex; gap: 6px; align-items: end; padding: 0; list-style: none; }
.legend li { padding-top: 14px; color: white; font-weight: 600; text-align: center; clip-path: polygon(0 14px, 50% 0, 100% 14px, 100% 100%, 0 100%); }
.legend .roof-cottage { flex: 5; background: #e8bd5e; color: black; }
.legend .roof-bungalow { flex: 6; background: #e2843f; color: black; }
.legend .roof-townhouse { flex: 7; background: #c2473a; }
.legend .roof-villa { flex: 8; background: #54789f; }
.legend .roof-manor { flex: 9; background: #84508c; }
.legend .roof-hall { flex: 10; background: #2fa79b; color: black; }

.no-gpu { position: fixed; top: 45%; left: 50%; translate: -50%; padding: 1rem; }

@media (max-width: 980px) {
  .bar { flex-wrap: wrap; }
  .progress { flex: 1 1 auto; flex-wrap: wrap; gap: 0 16px; padding-bottom: 8px; }
  .progress ul { flex-wrap: wrap; gap: 0 8px; font-size: 12px; }
  main:has(.orders) .toasts { --toasts-inset: auto 1rem 9.5rem auto; }
}

/* Here the tools are above the foreman. A toast mustn't cover Undo, which may be pressed again. */
@media (600px < width <= 980px) {
  .toasts { --toasts-inset: auto 1rem 7.25rem auto; }
}

@media (max-width: 600px) {
  footer.bar { right: 8px; flex-wrap: wrap-reverse; }
  .foreman { flex: 1 1 100%; }
  .foreman p { flex: 1; }
  .orders { gap: 4px; }
  .orders button.small { padding-inline: 8px; }
  /* The tools share their row with the zoom buttons. */
  .tools { width: min(258px, 100% - 108px); gap: 0; padding: 3px; }
  .tools button { flex: auto; flex-direction: column; gap: 0; min-width: 0; height: auto; padding: 3px 0; font-size: min(11px, 3.1vw); }
}

/* Here the words go under their counts and their switch, so that the buttons keep their size. */
@media (width < 400px) {
  .progress ul { flex: 1 1 100%; justify-content: space-between; text-align: center; }
  .progress b { display: block; }
  header.bar .panel:last-child { flex: 1; gap: 0; justify-content: space-between; }
  .surveyor { display: flex; flex-direction: column; align-items: center; gap: 2px; padding-inline: 2px 6px; font-size: 11px; }
}
