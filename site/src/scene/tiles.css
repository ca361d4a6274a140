.saucer { --edge: var(--glow); --face: #0d3540; --letter: #d8fff5 }
.band { --edge: var(--brass); --face: #3d2714; --letter: #fff0c4 }

.arrow { fill: none; stroke: var(--edge); stroke-width: 4; stroke-linecap: round; stroke-linejoin: round }

.tile { animation: arrive 0.25s ease-out }
rect { fill: var(--face); stroke: var(--edge); stroke-width: 2.5 }
text { fill: var(--letter); font: 700 39px var(--font-letters); text-anchor: middle }

.blank { opacity: 0.6 }
.blank rect { fill: none; stroke-dasharray: 7 6 }

@keyframes arrive {
  from { scale: 0.4; opacity: 0 }
}
