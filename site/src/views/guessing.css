.guessing { gap: 6px; border-color: var(--doubt); background: color-mix(in srgb, var(--doubt) 8%, var(--panel)); }
.guessing h2 { outline: none; }
.guessing p { margin: 0; font-size: 0.87rem; }
.answers { display: grid; grid-template-columns: repeat(auto-fit, minmax(7.8rem, 1fr)); gap: 6px; }
.answers button { padding-inline: 2px; border: 1px solid var(--border); background: var(--panel); }

footer { display: flex; justify-content: end; gap: 8px; }
