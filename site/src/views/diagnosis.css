.verdict { --tone: var(--good); display: flex; gap: 10px; min-height: 88px; padding: 10px 12px; border-radius: 10px; background: color-mix(in srgb, var(--tone) 13%, transparent); }
.verdict.wet { --tone: var(--wet); }
.verdict.warned { --tone: var(--doubt); }
.verdict.bad { --tone: var(--bad); }
.verdict > :global(svg) { flex: none; width: 24px; height: 24px; color: var(--tone); }
.verdict strong { font-size: 1.1rem; color: var(--tone); }
.verdict p { margin: 0; font-size: 0.9rem; }
.verdict button { margin: 6px 6px 0 0; background: var(--panel); }
.verdict .also { font-weight: 600; }
.verdict p.bad-water { margin-top: 4px; color: var(--doubt); font-weight: 650; }
.warned p.bad-water { margin-top: 0; font-size: 1.1rem; }
.bad-water span { font-variant-numeric: tabular-nums; white-space: nowrap; }

ul { margin: 0; padding: 0; list-style: none; }
li { display: grid; grid-template-columns: 6.2rem 1fr auto; align-items: center; gap: 1px 10px; margin: 0; padding-block: 8px; }
li + li { border-top: 1px solid var(--border); }
li:last-child { padding-bottom: 0; }
li button { width: 9.2rem; }
.evidence, .result { grid-column: 1 / -1; margin: 0; font-size: 0.87rem; }
.evidence { color: var(--muted-foreground); }

.bar { --fill: var(--doubt); }
.convinced .bar { --fill: var(--bad); }
.convinced.suspect-rain .bar { --fill: var(--wet); }
.convinced .evidence { color: inherit; }

.checked { --tone: var(--good); margin: 3px 0 0; padding: 2px 8px; border-inline-start: 3px solid var(--tone); background: color-mix(in srgb, var(--tone) 9%, transparent); }
.checked.missed, .checked.contradicted { --tone: var(--doubt); }
.checked strong { color: var(--tone); }
.checked time { color: var(--muted-foreground); }
