.funnel { display: block; width: 100%; height: 100%; overflow: visible }

.glass { fill: #ffffff8c; stroke: var(--ink); stroke-width: 3; stroke-linejoin: round }
.shine { stroke: #ffffff73; stroke-width: 5; stroke-linecap: round }
.chain { stroke: #9a7a35; stroke-width: 4; stroke-linecap: round; stroke-dasharray: 5 6 }
.brass { fill: var(--brass); stroke: var(--ink); stroke-width: 3 }
.gate { transform-origin: 19px 197px; transition: rotate 0.2s }
.gate.open { rotate: -115deg }
.bead { fill: var(--ink) }
.cue, .pointers { fill: #d22c3c }
.cut text { fill: #d22c3c; font-size: 26px; font-weight: 700 }
.cut path { stroke: #d22c3c; stroke-width: 5; stroke-linecap: round }
.glint { fill: #ffffff8c; stroke: none }

.shadow { fill: #5b42182e }
.outline, .body { stroke-linejoin: round }
.outline { stroke: var(--ink); stroke-width: 0.64 }
.body { fill: var(--die-shade); stroke: var(--die-shade); stroke-width: 0.56 }
.side rect {
  fill: color-mix(in oklab, var(--die-tint) calc(var(--light) * 100%), var(--die-shade));
}

text { fill: var(--ink); text-anchor: middle }
.supply, .face-up { font: 700 48px var(--font-heading); font-variant-numeric: lining-nums }
.caption { font-size: 19px; fill: #66573a }
