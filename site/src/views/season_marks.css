.marks { display: flex; gap: 2px }
.mark { display: inline-grid; flex: none; place-items: center; width: 18px; height: 18px; border-radius: 4px; color: var(--muted-foreground); font-size: 12px; font-weight: 700; line-height: 1 }
.mark :global(svg) { width: 13px; height: 13px; stroke-width: 2.4 }
.mark-home { background: #1b7a50; color: #fff }
.mark-flying { background: #fbe0da; color: #a8261b }
.mark-boarding { background: #f7e7b4; color: #7a4f00 }
.mark-not_flown, .mark-not_kept { box-shadow: inset 0 0 0 1px var(--rule) }

.mark-key { display: flex; flex-wrap: wrap; gap: 2px 10px; color: var(--muted-foreground); font-size: 12px }
.mark-key > span { display: inline-flex; align-items: center; gap: 4px }
.mark-key > :first-child { width: 100% }
