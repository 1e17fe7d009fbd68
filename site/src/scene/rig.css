.wall { fill: rgb(238 246 250 / 0.86); stroke: #56646f; stroke-width: 2; }
.water { fill: #3f9fd6; opacity: 0.85; }
.plume { fill: var(--pump); filter: blur(4px); transition: all 0.25s linear; }
.board { fill: #1f2d36; stroke: #56646f; }

.pipe, .arm, .tube, .stream { fill: none; stroke-linecap: round; stroke-linejoin: round; }
.pipe { stroke: #73828e; stroke-width: 6; }
.arm { stroke: #33424d; stroke-width: 2; }
.float { fill: #fff; stroke: #33424d; stroke-width: 1.5; }
.stick { fill: #1f2d36; }
.slime { fill: #6f8f25; opacity: 0.92; }

.puddle { fill: #4aa8de; opacity: 0.7; }
.stream { stroke: #1c7fc0; stroke-width: 3; stroke-dasharray: 4 6; animation: pour 0.3s linear infinite; animation-play-state: var(--motion); }
@keyframes pour { to { stroke-dashoffset: -10; } }

.ready-mixed { fill: #2fb5a8; }
.hoop { stroke: #56646f; stroke-width: 3; stroke-linecap: round; }
.gush .stream { stroke: #fff; stroke-width: 2; }
.leaving .pipe { stroke: #3f9fd6; }
.arriving .pipe { stroke: #2fb5a8; }

text { font-weight: 650; font-variant-numeric: tabular-nums; text-anchor: middle; }
.name { fill: #a9bcc8; font-size: 11px; }
.readout { fill: #9df5bd; font-size: 16px; }
.volume { fill: #07304a; font-size: 16px; text-anchor: end; }
.letter { fill: #1f2d36; font-size: 12px; }

.tube { stroke: var(--pump); stroke-width: 3; }
.liquid { fill: var(--pump); }
.opaque .wall { fill: #56646f; }
.sticker { fill: #fff; stroke: #c3ccd3; }
.housing { fill: #31434f; stroke: var(--pump); stroke-width: 3; }
.rotor, .cross { stroke: #e8eef2; stroke-width: 3.5; stroke-linecap: round; }
.running .tube { stroke-width: 5; }
.running .rotor { animation: turn 0.4s linear infinite; animation-play-state: var(--motion); }
@keyframes turn { to { transform: rotate(1turn); } }
.locked .housing { fill: #c62f2f; stroke: #fff; }
.locked .rotor { display: none; }
