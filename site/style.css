@import "stet/look";

@palette { color: #2c7a4b }

:root {
  --font-size: 15px;
  --page: light-dark(#f2f4ec, #101613);
  --panel: light-dark(#fff, #1a221d);
  --panel-radius: 14px;
}

/* Each pump has one color wherever it's shown. */
.pump-a { --pump: #e08a1e; }
.pump-b { --pump: #8b6ce6; }
.pump-acid { --pump: #e2517f; }

html, body { background: var(--page); }

.console { display: grid; grid-template-columns: minmax(0, 1fr); gap: 16px; max-width: 1480px; margin-inline: auto; padding: 16px 20px 40px; }

@media (max-width: 640px) { .console { gap: 12px; padding-inline: 10px; } }
