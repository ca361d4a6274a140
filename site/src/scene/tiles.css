.saucer { --edge: var(--glow); --face: #0d3540; --letter: #d8fff5 }
.player { --edge: var(--brass); --face: #3d2714; --letter: #fff0c4 }

.arrow { fill: none; stroke: var(--edge); stroke-width: 4; stroke-linecap: round; stroke-linejoin: round }

.tile { animation: arrive 0.25s ease-out; transition: scale 0.25s, translate 0.25s }
.tile * { transition: fill 0.35s, stroke 0.35s }
rect { fill: var(--face); stroke: var(--edge); stroke-width: 2.5 }
text { fill: var(--letter); font: 700 39px var(--font-letters); text-anchor: middle }

.lit {
  --face: hsl(var(--hue) 100% 72%);
  --edge: #fff;
  --letter: #14102b;
  scale: 1.14;
  translate: 0 -6px;
  filter: drop-shadow(0 0 14px hsl(var(--hue) 100% 62%));
}

.lit, .lit * { transition-duration: 0.04s }

.blank { opacity: 0.6 }
.blank rect { fill: none; stroke-dasharray: 7 6 }

@keyframes arrive {
  from { scale: 0.4; opacity: 0 }
}
