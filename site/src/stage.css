.stage {
  position: relative;
  aspect-ratio: 1;
  cursor: crosshair;
  touch-action: none;
  -webkit-user-select: none;
  user-select: none;
  background: #0b0a14;
  box-shadow: 0 0 0 1px #2b2842;
}

canvas { display: block; width: 100%; height: 100% }

.stage[data-tool="aim"] { cursor: default }
.stage[data-part="body"] { cursor: move }
.stage[data-part="edge"], .stage[data-part="pin"] { cursor: grab }
