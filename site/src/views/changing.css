.changing { display: flex; align-items: center; gap: 12px; min-height: 2.6rem; }
button { flex: none; }
p { margin: 0; color: var(--muted-foreground); font-size: 0.87rem; line-height: 1.3; text-wrap: balance; font-variant-numeric: tabular-nums; }
.open p { color: var(--fresh); font-weight: 650; }
