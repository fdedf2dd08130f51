.names { font-family: var(--font-heading); user-select: none }
text { text-anchor: middle; dominant-baseline: central; paint-order: stroke; stroke-width: 0.24em; stroke-linejoin: round; text-rendering: geometricPrecision; white-space: pre }
