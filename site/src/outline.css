/* Each outline has its own layer, so that the originals' isn't painted again when the echo's moves. */
.outline { position: absolute; inset: 0; width: 100%; height: 100%; pointer-events: none; will-change: transform }

path { fill: none; stroke-linecap: round; stroke-linejoin: round }
.rough path { stroke-linejoin: bevel; shape-rendering: optimizeSpeed }
