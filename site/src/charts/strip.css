svg { width: 100%; height: 100%; }
polyline { fill: none; stroke-linejoin: round; vector-effect: non-scaling-stroke; }
.reading { stroke: var(--ink); stroke-width: 1.6; }
.expected { stroke: var(--guess); stroke-width: 2; stroke-dasharray: 5 4; }
.truth { stroke: var(--truth); stroke-width: 6; opacity: 0.5; }
.healthy { fill: var(--healthy); }
.sunshine { fill: var(--sunshine); }

.gridline { inset-inline: 0; border-top: 1px solid color-mix(in srgb, var(--ink) 10%, transparent); }
.gridline span { position: absolute; left: 100%; padding-left: 5px; translate: 0 -50%; color: var(--muted-foreground); font-size: 0.75rem; }

.spell { inset-block: 0; container-type: inline-size; background: color-mix(in srgb, var(--tone) 17%, transparent); color: var(--tone); font-size: 0.72rem; font-weight: 650; }
.spell span { position: absolute; top: 0; left: 2px; }
@container (max-width: 22px) { .spell span { display: none; } }
.of-rain { --tone: var(--wet); }
.of-rain span { top: 1.1em; }
.of-leak, .of-drift { --tone: var(--bad); }
.of-change { --tone: var(--fresh); border-inline: 1px dashed color-mix(in srgb, var(--tone) 45%, transparent); }
.of-change span { top: auto; bottom: 0; left: 50%; translate: -50%; }

.pen { width: 10px; height: 10px; border: 2px solid var(--ink); border-radius: 50%; background: var(--panel); translate: -50% -50%; }
.dose-mark { width: 9px; height: 10px; background: var(--pump); clip-path: polygon(50% 0, 100% 100%, 0 100%); bottom: 0; translate: -50%; }
