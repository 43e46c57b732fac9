.order { font-family: ui-monospace, monospace; letter-spacing: 0.08em; white-space: nowrap }
.order b { color: var(--kind) }
