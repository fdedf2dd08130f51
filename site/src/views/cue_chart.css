.cue-chart { display: block; width: 100%; max-height: 170px }
rect { fill: #fffdf6; stroke: var(--rule) }
text { fill: var(--muted-foreground); font-size: 10.5px; text-anchor: end }
.axis { stroke: #8d8270; stroke-dasharray: 3 3 }
.line { fill: none; stroke: var(--cue); stroke-width: 2; stroke-linecap: round; stroke-linejoin: round }

@media (forced-colors: active) { text { fill: CanvasText } }
