.map-bar { display: flex; flex-wrap: wrap; align-items: center; gap: 4px 12px; min-height: 46px; padding: 4px 14px; color: var(--ink); font-size: 13px }
.map-bar p { flex: 1 1 16rem; margin: 0; color: var(--muted-foreground) }
input { flex: 1 1 10rem; width: auto }
#clock { min-width: 4.2em; font-variant-numeric: tabular-nums; font-weight: 600 }

.key { display: flex; flex-wrap: wrap; gap: 0 14px; margin: 0; padding: 0; list-style: none }
.key li { display: flex; align-items: center; gap: 5px; margin: 0; white-space: nowrap }
.key li::before { content: ""; width: 16px; height: 5px; border-radius: 3px; background: var(--cue, #7b7b80) }

@media (max-width: 359px) {
  .key { column-gap: 10px }
  .key li::before { width: 10px }
}

@media (forced-colors: active) { .key li::before { forced-color-adjust: none } }
