.fades { transition: opacity 0.4s linear; }

/* The drops repeat every 170 units, so the fall can start over unseen. */
.rain { stroke: #dcecff; stroke-width: 1.3; opacity: 0.6; animation: fall 0.35s linear infinite; animation-play-state: var(--motion); }
@keyframes fall { to { transform: translate(-34px, 170px); } }
