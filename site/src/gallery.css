.presets { display: grid; grid-template-columns: repeat(auto-fill, minmax(60px, 1fr)); gap: 8px }

.presets button { display: grid; gap: 2px; height: auto; padding: 0; color: var(--muted-foreground); font-size: 12px; text-align: center }
.presets button:hover { color: white }

canvas { width: 100%; aspect-ratio: 1; border-radius: 8px; box-shadow: 0 0 0 1px #2b2842 }
button:hover canvas { box-shadow: 0 0 0 2px #b9a0ff }
