@import "stet/look";
@palette { color: #2aa7b8 }

:root { --font-size: 14px; --radius: 8px; --sand: #f2c572; --warning-red: #ff5240; --digging: #c6f25a; --glass: rgb(6 22 36 / 0.8); }

/* One cell of the chart, in a wide window and before any zoom. */
:root { --cell: min(100vw / 192, 100dvh / 108); }

html, body { margin: 0; height: 100%; overflow: hidden; background: #0b2c4a; }
canvas { position: fixed; inset: 0; width: 100%; height: 100%; cursor: crosshair; }

/* The title lies over the sea, and lets the pointer through. */
.title { position: fixed; top: 12px; left: 18px; color: white; pointer-events: none; text-shadow: 0 1px 8px #04182c; }
.title h1 { margin: 0; font: italic 500 clamp(20px, 2.3vw, 38px) / 1.15 Georgia, "Times New Roman", serif; }
.title p { margin: 2px 0 0; color: #b5d9e6; font-variant-numeric: tabular-nums; }

.panel {
  position: fixed; display: flex; align-items: center; gap: 4px; padding: 5px 8px;
  border-radius: 12px; color: #e8f4f8; background: var(--glass); backdrop-filter: blur(8px);
  user-select: none;
}
.panel, .help { --muted: rgb(255 255 255 / 0.1); --muted-foreground: #b4cfd9; }
.panel button[aria-pressed="true"] { color: white; background: #17708a; }
.top-bar { top: 10px; right: 10px; }
.dredger { right: 10px; bottom: 10px; gap: 12px; padding: 7px 14px; }
.dredger p { width: 17.5em; min-height: 2.6em; margin: 0; display: flex; align-items: center; font-size: 13px; line-height: 1.3; }
.dredger p.danger { color: #ff9c8f; font-weight: 600; }
.dredger .undo { margin-inline: -4px; padding-inline: 8px; }
/* Undo takes less room where a wider panel would reach Saltings, or wouldn't fit the window. */
@media (width <= 1300px) {
  .dredger { column-gap: 8px; }
  .dredger .undo { flex-direction: column; gap: 2px; width: 44px; padding: 0; font-size: 11px; line-height: 1; }
}
.hopper { display: grid; gap: 3px; width: 6.4em; font-size: 12px; white-space: nowrap; font-variant-numeric: tabular-nums; }
.hopper progress { width: 100%; background: rgb(255 255 255 / 0.18); }
.hopper progress::-webkit-progress-value { background: var(--sand); }
.hopper progress::-moz-progress-bar { background: var(--sand); }
.toasts { --toasts-inset: auto 10px 76px auto; }
.no-gpu { top: 45%; left: 50%; translate: -50%; padding: 1rem 1.5rem; }

.help { max-width: 34rem; }
.help h2 { outline: none; }
.dial-key { display: grid; gap: 10px; padding: 0; list-style: none; }
.dial-key li { display: flex; align-items: center; gap: 14px; margin: 0; }
.dial-key svg { flex: none; width: 48px; height: 48px; }
.dial-key .rim { fill: #0d4570; stroke: rgb(255 255 255 / 0.35); }
.dial-key .arc { fill: none; stroke: #ff9440; stroke-width: 3.5; stroke-linecap: round; }
.dial-key .dashed { stroke-dasharray: 3 2; stroke-linecap: butt; }
.dial-key .barred { fill: none; stroke: var(--warning-red); }
.dial-key .target { fill: var(--warning-red); stroke: white; stroke-width: 1.5; }

/* These match the hulls' colors in src/draw/ships.stet. */
.swatch { display: inline-block; flex: none; width: 0.65em; height: 0.65em; border-radius: 50%; }
.kind-barge { background: #ffd95e; }
.kind-coaster { background: #ff9440; }
.kind-freighter { background: #ff5f86; }
.kind-boxship { background: #b394ff; }

.ports, .ship-card { pointer-events: none; }
.ports { position: fixed; inset: 0; }
.port strong, .survey h2, .ship-card h2 { display: flex; align-items: center; gap: 0.35em; margin: 0; font: 600 1.25em / 1.2 Georgia, "Times New Roman", serif; }
.survey p, .ship-card p { margin: 0; }
/* Unless the window is roomy, a label has no room to grow. So the longest figures run into its
   padding, and an order takes their place. */
.port {
  position: fixed; translate: -50% -50%; display: grid; justify-items: center; justify-content: center;
  width: max-content; max-width: 10.2em; white-space: nowrap;
  font-size: clamp(10px, min(0.95vmax, 2.3vh), 15px); font-variant-numeric: tabular-nums; line-height: 1.3;
  gap: 0; min-height: 0; padding: 0 3px; border-radius: 0.6em; box-shadow: 0 0 0 1px rgb(255 255 255 / 0.45), 0 2px 5px rgb(0 0 0 / 0.4);
  color: #fffbea; background: rgb(6 22 36 / 0.6); user-select: none; pointer-events: auto; cursor: pointer;
}
.port:hover { background: var(--glass); }
.port[aria-expanded="true"] { background: #17708a; }
.port > span { font-size: 0.9em; }
.port .order { color: var(--sand); }
.port:has(.order) .figures { display: none; }
.ship-card { display: grid; gap: 1px; width: 250px; padding: 9px 13px; font-size: 13px; line-height: 1.35; }
.kinds { display: contents; }
.kinds > span { margin: 0 4px; font-size: 12px; color: #a9c6d2; }

/* The survey lies over the open sea, which ends 50 cells short of the chart's middle. */
.survey {
  --sea: calc(50vw - 50 * var(--cell));
  display: grid; grid-template: "port close" "rows rows" "dig dig" "orders orders" / 1fr auto;
  gap: 0; padding: 2px; border-radius: var(--radius); outline: none; font-size: 11px; line-height: 1.15;
}
.survey button { min-width: 44px; height: auto; min-height: 44px; padding: 0 4px; font-size: inherit; line-height: inherit; white-space: normal; }
.survey h2 { grid-area: port; padding: 0 4px; }
.survey .close { grid-area: close; }
.survey .rows { grid-area: rows; display: grid; }
.survey .rows button { display: grid; gap: 0; place-content: center start; font-weight: 400; text-align: left; }
.survey .rows strong { display: flex; align-items: center; gap: 0.4em; }
.survey p { grid-area: dig; display: flex; align-items: center; min-height: 2.5em; padding: 0 4px; color: var(--digging); }
/* Cancel's place is kept for it, so that it never comes up under a finger that has just sent for a ship. */
.survey .orders { grid-area: orders; display: grid; grid-template-columns: 1fr max(4.4em, 44px); gap: 2px; }

/* THE THREE LAYOUTS
   src/layout.stet describes them, and makes the same tests. A window is in just one of these blocks,
   which says how its layout differs from the rules above. */

/* Roomy */
@media (aspect-ratio >= 1/1) and (width >= 960px) and (height >= 540px) {
  .port { max-width: none; padding: 0.15em 0.4em; white-space: normal; }
  .port:has(.order) .figures { display: block; }
  .survey {
    top: 76px; left: 10px; width: clamp(126px, var(--sea) - 10px, 232px);
    row-gap: 4px; padding: 6px; border-radius: 12px; font-size: 13px; line-height: 1.25;
  }
  .survey button, .survey p { padding: 0 8px; }
  .survey h2 { padding: 0 0 0 8px; }

  /* On a smallish chart, the dredger's panel has to keep clear of Saltings and of Eelfleet's berths. */
  @media (width <= 1100px) { .dredger .segmented svg { display: none; } }
  @media (height < 660px) { .dredger { bottom: 4px; padding-block: 3px; } }
}

/* Tall. The sea is at the bottom, so the survey lies along the top of the dredger's panel. */
@media (aspect-ratio < 1/1) {
  .survey {
    inset: auto auto 102px 6px; width: min(100vw - 12px, 400px);
    grid-template: "port orders close" auto "dig orders close" 1fr "rows rows rows" auto / 1fr auto auto;
  }
  .survey .rows { grid-auto-flow: column; grid-auto-columns: minmax(min-content, 1fr); gap: 4px; margin-top: 2px; }
  .survey .rows button { align-content: start; padding: 3px 4px; border-radius: 6px; box-shadow: inset 0 0 0 1px rgb(255 255 255 / 0.3); }
  .survey .rows button[aria-pressed="false"] { background: var(--muted); }
  .survey .rows strong { gap: 0.25em; white-space: nowrap; }
  .survey p { align-items: start; min-height: 0; }

  @media (700px < width <= 1100px) { .dredger .segmented svg { display: none; } }

  /* A narrow one has no room for the ships' key. The advice gets a line of its own, and a port's news
     keeps off the water by lying over the title. */
  @media (width <= 700px) {
    .title { top: 6px; left: 12px; }
    .title p { font-size: 12px; }
    .top-bar { top: 6px; right: 6px; padding: 2px 4px; }
    .top-bar .kind { display: none; }
    .dredger { left: 6px; right: 6px; bottom: 6px; flex-wrap: wrap; justify-content: space-between; gap: 2px 6px; padding-inline: 10px; }
    .dredger p { width: 100%; }
    .toasts { --toasts-inset: 6px auto auto 6px; width: calc(100vw - 164px); }
    .toast { gap: 0; min-height: 40px; margin: 0 0 2px; padding: 2px 2px 2px 8px; border-radius: var(--radius); font-size: 11px; line-height: 1.15; }
  }

  @media (width < 360px) {
    .dredger .segmented svg { display: none; }
    .survey .rows { font-size: 10px; }
  }
}

/* Compact. The buttons go down the right, the advice at the top and the ships' key at the bottom. */
@media (aspect-ratio >= 1/1) and ((width < 960px) or (height < 540px)) {
  .port { font-size: 10px; }
  .title { top: 4px; left: 8px; }
  .title h1 { font-size: 18px; }
  .title p { margin: 0; font-size: 11px; }

  /* A blur would tie the advice and the key to their panels. */
  .top-bar, .dredger { flex-direction: column; gap: 0; padding: 0; border-radius: var(--radius); backdrop-filter: none; }
  .top-bar { inset: 2px 2px auto auto; }
  .dredger { inset: auto 2px 2px auto; }
  .dredger .segmented { flex-direction: column; gap: 0; padding: 0; border: 0; background: none; }
  .top-bar > button, .kinds button, .dredger button {
    flex: none; flex-direction: column; gap: 2px; width: 44px; height: 44px; padding: 0; font-size: 11px; line-height: 1;
  }
  .dredger .undo { margin: 0; padding: 0; }
  .hopper { width: 44px; padding: 3px 4px 6px; font-size: 10px; line-height: 1.1; text-align: center; white-space: normal; }

  .dredger p, .kinds { position: fixed; border-radius: var(--radius); background: var(--glass); }
  .dredger p {
    top: 2px; right: 50px; width: min(50vw - 64px, 300px); height: 40px; padding: 0 8px;
    font-size: clamp(11px, 1.7vw, 12px); line-height: 1.1;
  }

  /* A port's news keeps off the water by lying over the advice. */
  .toasts { --toasts-inset: 2px 50px auto auto; width: min(50vw - 64px, 300px); }
  .toast { gap: 0; min-height: 40px; margin: 0 0 2px; padding: 2px 2px 2px 8px; border-radius: var(--radius); font-size: 11px; line-height: 1.15; }

  /* The key ends where Eelfleet's label begins, which is 62 cells from the middle. */
  .kinds, .hopper { bottom: 2px; right: calc(50% - 62 * var(--cell) + 53px); }
  .kinds { display: flex; }
  .kinds > span { display: none; }
  @media (width <= 700px), (height < 320px) { .top-bar .kind { display: none; } }

  /* The survey also stops short of Saltings' label, which is 34 cells from the middle. */
  .survey { top: 2px; left: 2px; width: clamp(126px, min(var(--sea), 50vw - 34 * var(--cell) - 52px) - 2px, 200px); }

  /* In a low one, six buttons fill the height. So the hopper takes the place of the ships' key, and a
     survey says what to dig under its name. The title ends above the first dial, and the advice above
     Highwick's berths. */
  @media (height < 320px) {
    .title { top: 1px; }
    .title p { line-height: 1.1; }
    .hopper { position: fixed; width: 76px; padding: 4px 6px 6px; border-radius: var(--radius); background: var(--glass); white-space: nowrap; }
    .dredger p { height: 34px; font-size: 11px; line-height: 1; }
    .toast { min-height: 34px; padding-block: 0; line-height: 1; }
    .survey { top: 1px; grid-template: "port close" auto "dig close" 1fr "rows rows" auto "orders orders" auto / 1fr auto; }
    .survey h2 { line-height: 1; }
    .survey p { min-height: 0; padding-right: 0; font-size: 10px; line-height: 1; }
  }
}
