/* Every animation in the picture follows --motion, so that it stops when time does. */
.scene { --motion: running; position: relative; margin: 0; overflow: hidden; border-radius: var(--panel-radius); }
.scene.paused { --motion: paused; }
@media (prefers-reduced-motion: reduce) { .scene { --motion: paused; } }

.scene > svg { display: block; width: 100%; height: auto; aspect-ratio: 960 / 340; }

/* A phone shows just the end of the roof that has the tank. */
@media (max-width: 640px) { .scene > svg { aspect-ratio: 520 / 340; } }

figcaption { position: absolute; inset: 10px 10px auto; display: flex; flex-wrap: wrap; gap: 6px; margin: 0; }
figcaption span { padding: 3px 10px; border-radius: 99px; background: rgb(12 24 36 / 0.68); color: #fff; font-size: 0.85rem; font-weight: 550; }
.mixing, .stage { margin-inline-start: auto; font-variant-numeric: tabular-nums; }
