.response { font-variant-numeric: tabular-nums; }

.curves { position: relative; flex: 1; min-height: 110px; margin-bottom: 12px; background: color-mix(in srgb, currentColor 3.5%, transparent); }
.curves > * { position: absolute; }
.curves span { color: var(--muted-foreground); font-size: 0.75rem; }
svg { width: 100%; height: 100%; }
polyline, line { fill: none; stroke-linejoin: round; vector-effect: non-scaling-stroke; }
.elapsed { fill: var(--pump); opacity: 0.1; }
.pass-mark { stroke: var(--muted-foreground); stroke-dasharray: 2 3; }
polyline.hoped { stroke: var(--muted-foreground); stroke-width: 2; stroke-dasharray: 5 4; }
.seen { stroke: var(--pump); stroke-width: 3; }
.pass-label { right: 6px; translate: 0 -100%; }
.start { top: 100%; left: 0; }
.finish { top: 100%; right: 0; }

.figures { display: flex; flex-wrap: wrap; align-items: baseline; gap: 0 14px; margin: 0; font-size: 0.9rem; }
.figures span::before { content: ""; display: inline-block; width: 18px; margin-right: 5px; border-top: 3px solid var(--pump); vertical-align: middle; }
.figures .hoped::before { border-top: 2px dashed var(--muted-foreground); }
.figures small { color: var(--muted-foreground); }
