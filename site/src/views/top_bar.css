.top-bar { display: flex; flex-wrap: wrap; align-items: center; justify-content: space-between; gap: 8px 24px; }
h1 { display: flex; align-items: center; gap: 8px; font-size: 1.45rem; }
h1 :global(svg) { width: 1.1em; height: 1.1em; color: var(--primary-text); }
hgroup p { margin: 0; color: var(--muted-foreground); }

.time { display: flex; flex-wrap: wrap; align-items: center; gap: 8px; }
[role=timer] { margin: 0 8px 0 0; font-size: 1.15rem; font-weight: 650; font-variant-numeric: tabular-nums; }

/* The controls for time are wanted beside every panel, so they always stay in view. */
@media (min-width: 1001px) {
  .top-bar { position: sticky; top: 0; z-index: 5; margin-block: -12px; padding-block: 12px; background: var(--page); }
}
@media (min-width: 1001px) and (max-width: 1180px) { hgroup p { max-width: 26rem; } }

@media (max-width: 1000px) {
  .time { position: fixed; inset: auto 0 0; z-index: 5; flex-wrap: nowrap; gap: 6px; padding: 8px 10px; border-top: 1px solid var(--border); background: var(--panel); }
  /* The controls keep their size. If there's no room beside them, the time goes beneath the day. */
  .time > :not([role=timer]) { flex: none; }
  [role=timer] { margin-inline-end: auto; font-size: 1rem; line-height: 1.1; }
}

@media (max-width: 520px) {
  .words { display: none; }
  .time button { padding-inline: 8px; }
}
