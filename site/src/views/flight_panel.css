.heading { display: flex; flex-wrap: wrap; align-items: baseline; justify-content: space-between; gap: 0 12px }
.heading > * { margin: 0 }
.heading p { color: var(--muted-foreground); font-size: 13px }

.roll-call { display: grid; gap: 5px; outline: none }
h3 { margin: 0; font-size: 11.5px; font-weight: 700; letter-spacing: 0.05em; text-transform: uppercase }
.count { padding: 0 6px; border-radius: 8px; background: var(--rule) }
section:not(:has(li)) h3 { color: var(--muted-foreground) }

ul { display: grid; grid-template-columns: repeat(auto-fill, minmax(108px, 1fr)); gap: 4px; margin: 0; padding: 0; list-style: none }
ul:has(li) { margin-top: 3px }
li { margin: 0 }

li button {
  position: relative;
  display: grid;
  grid-template-columns: auto minmax(0, 1fr);
  gap: 0 4px;
  width: 100%;
  padding: 2px 4px;
  border: 1px solid var(--rule);
  border-radius: 6px;
  background: #fffdf6;
  font-size: 13px;
  line-height: 1.15;
  text-align: left;
}
li button[aria-pressed="true"] { border-color: var(--ink); box-shadow: 0 0 0 1px var(--ink) }
li small { font-size: 11.5px }
li :global(.portrait) { grid-row: span 2; width: 30px; height: 28px }
li :global(.medal) { position: absolute; right: 3px; bottom: 2px }

@media (forced-colors: active) {
  li button[aria-pressed="true"] { forced-color-adjust: none; border-color: Highlight; outline-color: CanvasText; background: Highlight; box-shadow: none; color: HighlightText }
  li button[aria-pressed="true"] small { color: inherit }
}
