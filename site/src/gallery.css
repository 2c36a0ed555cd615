.presets { display: grid; grid-template-columns: repeat(auto-fill, minmax(60px, 1fr)); gap: 8px; margin-bottom: 6px }

.presets button { display: grid; gap: 2px; height: auto; padding: 0; color: var(--muted-foreground); font-size: 12px; text-align: center }
.presets button:hover { color: white }

.recent { display: grid; grid-template-columns: repeat(3, minmax(0, 120px)); gap: 8px; margin: 0 0 12px; padding: 0; list-style: none }
.recent li { display: grid; gap: 2px; margin: 0 }
.recent .plain { display: grid; height: auto; padding: 0 }

canvas { width: 100%; aspect-ratio: 1; border-radius: 8px; box-shadow: 0 0 0 1px #2b2842 }
button:hover canvas { box-shadow: 0 0 0 2px #b9a0ff }
