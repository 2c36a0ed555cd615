.toolbar { display: flex; gap: 6px }
.toolbar button { flex: 1; padding-inline: 0 }

.segmented button { min-height: 36px; font-weight: 600 }
.segmented button[aria-pressed="true"] { background: #b9a0ff; color: #14121f }
