.picker { display: flex; align-items: center; justify-content: end; gap: 6px }
.picker :global([role="tablist"]) { flex: 1; gap: 0 }
.picker :global([role="tab"]) { position: relative; justify-content: center; min-width: 38px }

.settings { display: grid; grid-template-columns: minmax(0, 1fr); gap: 10px; margin: 0; padding: 0 }
.swatches { gap: 6px }
p { margin: 4px 0 0; font-size: 13px }

.buttons { display: flex; gap: 6px; margin-top: 2px }
.buttons button { flex: 1 1 auto }
