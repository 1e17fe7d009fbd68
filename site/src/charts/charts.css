.charts {
  --readout-width: 100px;
  --axis-width: 28px;
  --ink: light-dark(#17352a, #e3f1e8);
  --guess: light-dark(#c2670a, #ffb45e);
  --truth: light-dark(#19b8c9, #27c4d6);
  --healthy: light-dark(#e2f3df, #1f3527);
  --sunshine: light-dark(#fdf0bf, #3d3719);
  gap: 8px;
}
header label { font-weight: 400; }

.strip { display: grid; flex: 1; grid-template-columns: var(--readout-width) minmax(0, 1fr); min-height: 96px; }
.readout-column { display: flex; flex-direction: column; justify-content: center; line-height: 1.2; font-variant-numeric: tabular-nums; }
.readout-column strong { font-size: 1.7rem; }
.readout-column small { color: var(--muted-foreground); font-size: 0.8rem; font-weight: 400; }

.plot { position: relative; margin-right: var(--axis-width); border-radius: 4px; background: color-mix(in srgb, var(--ink) 3.5%, transparent); cursor: crosshair; touch-action: pan-y; }
.plot > :global(*) { position: absolute; pointer-events: none; }
.cursor { inset-block: -4px; border-left: 1px solid var(--ink); }

.ticks { position: relative; height: 1em; margin: -4px var(--axis-width) 2px var(--readout-width); color: var(--muted-foreground); font-size: 0.75rem; }
.ticks span { position: absolute; translate: -50%; }

/* The slider stands in for the pointer, so it only shows while the keyboard is on it. */
.ticks input { position: absolute; bottom: 100%; left: -8px; width: calc(100% + 16px); max-width: none; height: 16px; min-height: 0; margin: 0; translate: 0 4px; opacity: 0; pointer-events: none; }
.ticks input:focus { opacity: 1; }

.legend { display: flex; flex-wrap: wrap; gap: 2px 16px; margin: 0; padding: 0 0 0 var(--readout-width); color: var(--muted-foreground); font-size: 0.8rem; }
.legend li { display: flex; align-items: center; margin: 0; }
.legend i:last-of-type { margin-right: 5px; }
.key-reading { width: 18px; border-top: 2px solid var(--ink); }
.key-expected { width: 18px; border-top: 2px dashed var(--guess); }
.key-truth { width: 18px; border-top: 5px solid var(--truth); opacity: 0.6; }
.key-pen { width: 10px; height: 10px; border: 2px solid var(--ink); border-radius: 50%; }
.key-dose { width: 9px; height: 10px; background: var(--pump); clip-path: polygon(50% 0, 100% 100%, 0 100%); }
.key-healthy, .key-sun, .key-change { width: 14px; height: 11px; border: 1px solid var(--border); background: var(--healthy); }
.key-sun { background: var(--sunshine); }
.key-change { border-inline: 1px dashed var(--fresh); background: color-mix(in srgb, var(--fresh) 17%, transparent); }

/* On a phone, each readout goes above its chart. */
@media (max-width: 640px) {
  .charts { --readout-width: 0px; }
  .strip { grid-template: auto 90px / minmax(0, 1fr); }
  .readout-column { flex-direction: row; justify-content: start; align-items: baseline; gap: 8px; }
  .readout-column strong { font-size: 1.2rem; }
}
