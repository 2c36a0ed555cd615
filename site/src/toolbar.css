.toolbar { display: flex; gap: 6px }
.toolbar button { flex: 1; padding-inline: 0 }
