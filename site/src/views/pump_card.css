.pump-card { --fill: var(--pump); }
.pump-card small { font-size: 0.85rem; font-variant-numeric: tabular-nums; }
.doing { margin: 0; font-size: 0.93rem; font-weight: 600; font-variant-numeric: tabular-nums; }
.unprimed { color: var(--doubt); }
.locked-out { border-color: var(--bad); }
.locked-out .doing { color: var(--bad); }

.misses { display: flex; align-items: center; gap: 4px; }
.misses i { width: 11px; height: 11px; border: 1.5px solid var(--muted-foreground); border-radius: 3px; }
.misses i:last-of-type { margin-right: 3px; }
.misses .missed { border-color: var(--bad); background: var(--bad); }

footer { display: flex; flex-wrap: wrap; gap: 6px; margin-top: auto; }
footer button { padding-inline: 9px; }
