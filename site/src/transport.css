.transport { display: flex; flex-wrap: wrap; align-items: center; gap: 10px 14px }
.buttons { display: flex; gap: 6px }
p { flex: 100 0 12em; margin: 0; font-variant-numeric: tabular-nums }
.pace { flex: 1 0 210px }
