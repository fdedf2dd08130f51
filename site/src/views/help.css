.help { width: min(40rem, 100vw - 24px); max-width: none; background: var(--cream); color: var(--ink) }
h2, h3 { margin: 14px 0 2px; font-family: var(--font-heading); outline: none }
h2 { margin-top: 0; font-size: 26px }
h3 { font-size: 18px }
p, ul { margin: 0 }
ul { padding: 0; list-style: none }
li { margin: 5px 0; padding-left: 10px; border-left: 4px solid var(--cue) }

@media (forced-colors: active) { li { forced-color-adjust: none; color: CanvasText } }
