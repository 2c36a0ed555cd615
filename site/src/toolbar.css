.toolbar { display: flex; gap: 6px }
.toolbar button { flex: 1; padding-inline: 0 }

.segmented button { flex: 1 1 auto; flex-direction: column; gap: 2px; min-width: 0; height: auto; padding: 6px 4px; font-size: 13px; font-weight: 600 }
.segmented button[aria-pressed="true"] { background: #b9a0ff; color: #14121f }
