.book { display: grid; grid-column: 1 / -1; gap: 14px }
section { min-width: 0; padding: 14px 16px; border-radius: 10px; background: var(--cream); color: var(--ink) }
h2 { margin: 0 0 6px; font-family: var(--font-heading); font-size: 23px }
p { margin: 0 0 8px; color: var(--muted-foreground); font-size: 13px }

.book { --row-background: var(--cream); --background: var(--cream) }
.races :global(.record) { display: grid; grid-template-columns: repeat(auto-fill, minmax(min(100%, 20rem), 1fr)); gap: 0 32px }

/* A bird's name covers its whole row, and would hide these from the pointer. */
.birds :global([data-tip]) { position: relative; z-index: 1 }

.cue b { min-width: 2.2em; font-weight: 400 }
.cue { display: inline-flex; align-items: center; gap: 6px; font-variant-numeric: tabular-nums }
.identity { display: inline-grid; grid-template-columns: auto auto; gap: 0 8px; line-height: 1.2; text-align: left }
.identity :global(.portrait) { grid-row: span 2 }
.identity small { font-size: 11.5px; font-weight: 400 }

h3 { margin: 14px 0 6px; font-family: var(--font-heading); font-size: 17px }
.retired { display: grid; grid-template-columns: repeat(auto-fill, minmax(min(100%, 19rem), 1fr)); gap: 6px; margin: 0; padding: 0; list-style: none }
.retired li { position: relative; display: flex; align-items: center; justify-content: space-between; gap: 8px; margin: 0; padding: 6px 10px; border: 1px dashed #cbbd98; border-radius: 6px }
.retired li:hover { background: #fffdf6 }
.retired button::after { content: ""; position: absolute; inset: 0 }
.score { white-space: nowrap }
