.trust-chart { display: grid; grid-template-columns: auto minmax(0, 1fr); gap: 6px; font-size: 11.5px; line-height: 18px }
h3, ul { grid-column: 1 / -1; margin: 0 }
h3 { font-family: var(--font-heading); font-size: 17px; line-height: 18px }

.scale { display: grid; grid-template-rows: 1fr 1fr 1fr auto; color: var(--muted-foreground); text-align: right }
.scale span { line-height: 1 }
.scale span:nth-child(2) { align-self: center }
.scale span:nth-child(3) { align-self: end }

.plot { position: relative }
svg { position: relative; display: block; width: 100%; height: 130px; margin-bottom: 18px; overflow: visible }
svg > * { fill: none; vector-effect: non-scaling-stroke }
path { stroke: #b3a381; stroke-dasharray: 3 3 }
polyline { stroke: var(--cue); stroke-width: 2.5; stroke-linecap: round; stroke-linejoin: round }

.seasons { position: absolute; inset: 0; display: flex; border-radius: 3px; outline: 1px solid var(--rule) }
.seasons div { display: flex; flex-basis: 0; align-items: end; min-width: 0; background: #fffdf6 }
.seasons div:nth-child(even) { background: #f5edd6 }
.seasons b { flex: 1; box-shadow: 0 -1px var(--rule); text-align: center }

ul { display: flex; flex-wrap: wrap; gap: 0 16px; padding: 0; list-style: none; font-size: 13px }
li { margin: 0; white-space: nowrap }
li::before { content: ""; display: inline-block; width: 16px; height: 5px; margin-right: 5px; border-radius: 3px; background: var(--cue); vertical-align: middle }

@media (forced-colors: active) {
  li::before { forced-color-adjust: none }
  .seasons div + div { border-left: 1px solid }
}
