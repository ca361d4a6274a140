.craft { animation: hover 3.2s ease-in-out infinite alternate; transition: rotate 0.5s }
.craft.puzzled { rotate: -6deg }
.craft.listening { rotate: 2.5deg }
.craft.delighted { animation: hover 3.2s ease-in-out infinite alternate, wiggle 0.45s 3 }

.underside { fill: #343a72 }
.hatch { fill: var(--glow) }
.rim { fill: #3a4080 }
.cockpit { fill: #232858 }
.dome { fill: rgb(125 242 213 / 0.16); stroke: rgb(190 255 240 / 0.7); stroke-width: 2 }
.glint { fill: none; stroke: #fff; stroke-width: 4; stroke-linecap: round; opacity: 0.5 }
.remark { fill: var(--glow); font: 700 56px var(--font-heading) }

.lamp { fill: #2c3168; stroke: #dfe5ff; stroke-width: 1.2; transition: fill 0.4s }
.lamp.lit { fill: #ffe27a; stroke: #fff; filter: drop-shadow(0 0 6px #ffc933) }

.skin { fill: #8fe06a }
.feelers { fill: none; stroke: #8fe06a; stroke-width: 3 }
.eye { fill: #fff }
.pupil { fill: #14203a; translate: 0 2.5px; transition: translate 0.3s }
.puzzled .pupil { translate: 2.5px -2.5px }
.listening .pupil { translate: 2px 3px }
.feature { fill: none; stroke: #14203a; stroke-width: 2.6; stroke-linecap: round; stroke-linejoin: round }

@keyframes hover {
  from { translate: 0 -5px }
  to { translate: 0 4px }
}

@keyframes wiggle {
  25% { rotate: 4deg }
  75% { rotate: -4deg }
}
