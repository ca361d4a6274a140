.village { --coat: var(--tunic); --sleeve: #96202b }
.big { --coat: #3558d6; --sleeve: #2540a3 }

.shell { fill: #4a1631; fill-opacity: 0.88; stroke: var(--brass-dark); stroke-width: 12 }
.rib { fill: none; stroke: var(--brass-dark); stroke-width: 2; opacity: 0.6 }
.bulb { fill: #fff3c4; filter: drop-shadow(0 0 5px #ffc933) }
.riser { fill: #2b1024; stroke: var(--brass-dark); stroke-width: 2 }

.platform { fill: #8a5a3c }
.apron { fill: #3a2230 }
.bunting { fill: var(--tunic) }
.bunting.pale { fill: var(--paper) }

.caption {
  fill: var(--brass);
  font: 700 14px var(--font-letters);
  letter-spacing: 0.16em;
  text-anchor: middle;
}

.caption.for-saucer { fill: var(--glow) }

.musician { --trim: var(--brass); stroke-linecap: round; stroke-linejoin: round }
.musician.for-saucer { --trim: var(--glow) }
.body { transform-origin: 0 -40px; transition: rotate 0.12s }
.playing .body { rotate: -7deg }

.trousers { fill: #1a1c3f; stroke: #34386e }
.tunic { fill: var(--coat) }
.sash { fill: none; stroke: var(--trim); stroke-width: 4; stroke-linecap: butt }
.plume { fill: var(--trim) }
.peak { stroke: #12132e; stroke-width: 3.5 }
.arm { fill: none; stroke: var(--sleeve); stroke-width: 10 }
.glove { fill: #fff8ea }
.eye { fill: #20140f }
.complexion-0 { fill: #f0c19b }
.complexion-1 { fill: #8f5b3a }
.complexion-2 { fill: #c98e62 }

.cheek { fill: #e5675c; opacity: 0.4; transform-box: fill-box; transform-origin: center; transition: scale 0.1s }
.playing .cheek { scale: 1.6; opacity: 0.85 }

.tube { fill: none; stroke: var(--brass); stroke-width: 4 }
.tube.thin { stroke: #e0a534; stroke-width: 2.6 }
.tube.wide { stroke-width: 14 }
.bell { fill: var(--brass); stroke: #ffe9a8; stroke-width: 1.5 }
.throat { fill: var(--brass-dark); stroke: #ffe9a8; stroke-width: 2.5 }
.drum { fill: #fff8ea }

.slide { transition: translate 0.12s }
.playing .slide { translate: 14px 0 }
.stick { stroke: #ecd2a2; stroke-width: 3; transform-origin: 12px -68px; transition: rotate 0.06s }
.playing .stick { rotate: 52deg }
.blast { fill: none; stroke: var(--trim); stroke-width: 3; opacity: 0; transition: opacity 0.15s }
.playing .blast { opacity: 1 }
