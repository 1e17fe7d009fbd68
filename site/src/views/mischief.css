.mischief { gap: 8px; }
.buttons { display: grid; grid-template-columns: 1fr 1fr; gap: 8px; }
.buttons + .buttons { grid-template-columns: repeat(3, auto); }
.buttons button { justify-content: start; padding-inline: 10px 4px; white-space: nowrap; }
.faulty { background: color-mix(in srgb, var(--bad) 16%, transparent); box-shadow: inset 0 0 0 1.5px var(--bad); color: var(--bad); }

@media (max-width: 440px) {
  .buttons button { gap: 5px; padding-inline: 6px 2px; font-size: 0.85rem; }
  .buttons { gap: 6px; }
}
