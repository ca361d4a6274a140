section {
  display: flex;
  padding: 0 0 0 1rem;
  overflow-x: auto;
  border-top: 2px solid var(--brass-dark);
  background: #14122f;
  scroll-behavior: smooth;
  scrollbar-color: #4a4578 transparent;
  scrollbar-width: thin;
  outline-offset: -2px;
}

/* The staff's five lines. */
svg, .blank {
  height: 92px;
  background: repeating-linear-gradient(#4a4578 0 1px, transparent 1px 9px) 0 21.5px / 100% 37px no-repeat;
}

svg { flex: none; max-width: none; animation: write 0.9s ease-out }
svg.current { background-color: #2a2658 }
.blank { flex: 1; min-width: 1rem }
.blank p { margin: 66px 0 0; color: #b9b3e0; font-size: 0.8rem; line-height: 1 }

.saucer { color: var(--glow) }
.player { color: var(--brass) }
text { fill: currentColor; font: 700 12px var(--font-letters); text-anchor: middle }
text.long { font-size: 10.5px }
.barline { stroke: #4a4578 }
.barline.last { stroke: #8b85bd; stroke-width: 2 }

.note { fill: currentColor; stroke: currentColor; stroke-width: 1.3 }
.held { fill: #14122f }
.sounding { color: #fff; filter: drop-shadow(0 0 4px #fff) }

@keyframes write {
  from { clip-path: inset(0 100% 0 0) }
  to { clip-path: inset(0) }
}
