section { padding-top: 16px; border-top: 1px solid #2b2842 }
section > button { justify-self: start }

ul { display: grid; gap: 10px; margin: 0; padding: 0; list-style: none }
li { margin: 0; color: var(--muted-foreground); font-size: 13px; line-height: 1.4 }
b { color: var(--foreground); font-weight: 500 }
