@import "stet/look";

@palette { color: #2c7a4b }

:root {
  --font-size: 15px;
  --page: light-dark(#f2f4ec, #101613);
  --panel: light-dark(#fff, #1a221d);
  --panel-radius: 14px;
  --good: light-dark(#1f6e40, #6fd497);
  --wet: light-dark(#17649f, #78bdf2);
  --fresh: light-dark(#0b6f6a, #5fd6c9);
  --doubt: light-dark(#8f5e00, #f0b94d);
  --bad: light-dark(#b52a24, #ff9188);
}

/* Each pump has one color wherever it's shown. */
.pump-a { --pump: #e08a1e; }
.pump-b { --pump: #8b6ce6; }
.pump-acid { --pump: #e2517f; }

html, body { background: var(--page); }
html { scroll-padding-top: 84px; }

.console { display: grid; grid-template-columns: minmax(0, 1fr); gap: 16px; max-width: 1480px; margin-inline: auto; padding: 16px 20px 40px; }

.desk { display: grid; grid-template-columns: minmax(0, 1fr) 410px; gap: 16px; }
.watching, .inquiring { display: grid; grid-template-columns: minmax(0, 1fr); grid-template-rows: auto 1fr; gap: 16px; }
.dosing { display: grid; grid-template-columns: minmax(0, 1.8fr) repeat(3, minmax(0, 1fr)); gap: 16px; }

.panel { display: flex; flex-direction: column; gap: 10px; min-width: 0; padding: 14px 16px; border: 1px solid var(--border); border-radius: var(--panel-radius); background: var(--panel); }
.panel h2 { margin: 0; font-size: 1.05rem; }
.panel h3 { margin: 0; font-size: 0.95rem; }
.panel > header { display: flex; flex-wrap: wrap; align-items: center; justify-content: space-between; gap: 6px 16px; }

.dot { flex: none; display: inline-block; width: 10px; height: 10px; border-radius: 50%; background: var(--pump); }
.bar { height: 7px; overflow: hidden; border-radius: 4px; background: var(--border); }
.bar > div { height: 100%; background: var(--fill); transition: width 0.25s linear; }

@media (max-width: 1200px) {
  .dosing { grid-template-columns: repeat(auto-fit, minmax(210px, 1fr)); }
  .response { grid-column: 1 / -1; }
}

/* A narrow window has one column, with the buttons straight after the picture. */
@media (max-width: 1000px) {
  .console { padding-bottom: 72px; }
  .toasts { --toasts-inset: auto 1rem 4rem auto; }
  html { scroll-padding-bottom: 64px; }
  .desk { grid-template-columns: minmax(0, 1fr); }
  .watching, .inquiring { display: contents; }
  .charts { order: 1; }
}

@media (max-width: 640px) { .console { gap: 12px; padding-inline: 10px; } }
