.journal { max-height: 20rem; margin: 0; padding: 0; overflow-y: auto; list-style: none; }
.journal li { display: grid; grid-template-columns: 7rem 5.6rem 1fr; align-items: baseline; justify-items: start; gap: 0 8px; margin: 0; padding-block: 5px; }
.journal li + li { border-top: 1px solid var(--border); }
time { color: var(--muted-foreground); font-size: 0.9rem; font-variant-numeric: tabular-nums; }

.doses { display: grid; grid-template-columns: minmax(0, 1fr); gap: 8px; --background: var(--panel); }

@media (max-width: 640px) { .event { grid-column: 1 / -1; } }
