.leaf { fill: hsl(var(--leaf-hue) 55% calc(48% * var(--light))); stroke: hsl(var(--leaf-hue) 50% calc(30% * var(--light))); stroke-width: 0.7; }
.leaf.outer { fill: hsl(calc(var(--leaf-hue) + 10) 50% calc(39% * var(--light))); }
.leaf.heart { fill: hsl(calc(var(--leaf-hue) - 20) 65% calc(66% * var(--light))); }
.head { transform: scaleY(var(--droop)); }

.rack { stroke: #5d6873; stroke-width: 5; }
.channel { fill: hsl(200 15% calc(97% * var(--light))); stroke: #7d8b96; }
.pipe { fill: none; stroke: hsl(200 15% calc(92% * var(--light))); stroke-width: 7; stroke-linejoin: round; }

.current { fill: none; stroke: #3d9fdc; stroke-width: 2.5; stroke-linecap: round; stroke-dasharray: 7 11; animation: flow 0.9s linear infinite; animation-play-state: var(--motion); }
@keyframes flow { to { stroke-dashoffset: -18; } }
