.stage {
  position: relative;
  aspect-ratio: 1;
  cursor: crosshair;
  touch-action: none;
  -webkit-user-select: none;
  user-select: none;
  background: #0b0a14;
  box-shadow: 0 0 0 1px #2b2842;
}

canvas { display: block; width: 100%; height: 100% }

.stage[data-tool="aim"] { cursor: default }
.stage[data-part="body"] { cursor: move }
.stage[data-part="edge"], .stage[data-part="pin"] { cursor: grab }

/* A click focuses the page too, but its ring and its keys only show once the keyboard is pointing. */
.stage:not(.keyed) { outline: none }
.stage.keyed { outline: 2px solid #b9a0ff }
.stage:not(.keyed) p { display: none }

p {
  position: absolute;
  inset: auto 8px 8px;
  width: fit-content;
  margin: 0 auto;
  padding: 4px 10px;
  border-radius: var(--radius);
  background: #2b2842e0;
  font-size: 13px;
  pointer-events: none;
}

p.high { inset: 8px 8px auto }

/* It lies over the page, so that nothing moves under the pointer when the first mark takes it away. */
.alert { position: absolute; inset: 8px 8px auto; width: fit-content; margin: 0 auto; pointer-events: none }
