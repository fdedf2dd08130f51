.race-notice { display: flex; gap: 8px; padding: 7px 10px; border-radius: 6px; background: #f7e7b4; font-size: 13px; line-height: 1.35 }
.race-notice :global(svg) { flex: none; margin-top: 2px }

.record { margin: 0; padding: 0; list-style: none }
.record li { display: grid; grid-template-columns: minmax(0, 1fr) auto; margin: 0; padding: 5px 0; border-top: 1px solid var(--rule); line-height: 1.3 }
.record small { grid-area: 2 / 1 }
.medals { display: flex; align-items: center; justify-content: end; gap: 3px }
.score { font-size: 12px; text-align: right }
