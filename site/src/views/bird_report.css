.report { display: grid; gap: 6px; margin-top: auto; padding-top: 8px; border-top: 1px solid var(--rule); font-size: 13px }
h3 { display: flex; align-items: baseline; justify-content: space-between; margin: 0; font-family: var(--font-heading); font-size: 17px }
h3 span { color: var(--muted-foreground); font-family: var(--font-sans); font-size: 12px; font-weight: 400 }
ul { margin: 0; padding: 0; list-style: none }
li { display: grid; grid-template-columns: 6.6em minmax(0, 1fr) auto; gap: 6px; margin: 0 }
strong::before { content: ""; display: inline-block; width: 9px; height: 9px; margin-right: 5px; border-radius: 50%; background: var(--cue) }
.trust { font-variant-numeric: tabular-nums; font-weight: 600 }
p { margin: 0; line-height: 1.3 }

@media (forced-colors: active) { strong::before { forced-color-adjust: none } }
