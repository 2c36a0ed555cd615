.guides { position: absolute; inset: 0; width: 100%; height: 100%; color: white; pointer-events: none }

/* A pin near the edge has its head off the page, and can be gripped there. */
.pins { overflow: visible }
.aiming .pin { pointer-events: auto; cursor: grab }

polygon, polyline { fill: none; stroke: currentColor; vector-effect: non-scaling-stroke }
text { fill: #0b0a14; font-size: 16px; font-weight: 700; text-anchor: middle; dominant-baseline: central }

.frame polygon { stroke-opacity: 0.2 }
.aiming .frame polygon { stroke-opacity: 0.6; stroke-width: 1.5 }
.aiming .frame.selected polygon { fill: #b9a0ff14; stroke-opacity: 1; stroke-width: 2 }
.frame circle { fill: #0b0a14; stroke: currentColor; stroke-width: 2 }
.frame.selected circle { fill: currentColor }
.selected { color: #b9a0ff }

.pin path { fill: currentColor; stroke: #0b0a14; stroke-width: 4; paint-order: stroke }

.way-back polygon { fill: #ffffff0a; stroke-opacity: 0.5 }
.way-back polyline { stroke-opacity: 0.55; stroke-dasharray: 2 5 }
.way-back circle { fill: currentColor }
.way-back .original { fill: none; stroke: currentColor; stroke-width: 3 }

.crosshair { stroke: currentColor; stroke-width: 3; filter: drop-shadow(0 0 2px #0b0a14) }
