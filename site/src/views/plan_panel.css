.place-picker { display: grid; grid-template-columns: auto minmax(0, 1fr) auto; align-items: center; gap: 4px 10px }
.place-picker label, legend { font-size: 13px; font-weight: 600 }
.place-picker output, .place-picker span { min-width: 7.5em; font-size: 13px; text-align: right }
.place-picker select, .place-picker input, .place-picker meter { width: 100% }

.weather { display: flex; width: 100% }
.weather button { flex: 1 1 auto; padding-inline: 6px }

.basket { display: grid; grid-template-columns: 1fr 1fr; gap: 6px; padding: 0; border: 0 }
.basket legend small { margin-left: 4px; font-size: 12px; font-weight: 400 }
.basket legend { margin-bottom: 4px; padding: 0 }

.bird-card {
  display: grid;
  grid-template-columns: auto minmax(0, 1fr) auto;
  align-items: center;
  gap: 0 6px;
  margin: 0;
  padding: 4px 8px 3px 5px;
  border: 1px solid var(--rule);
  border-radius: 6px;
  background: #fffdf6;
  font-size: 12px;
  line-height: 1.35;
  cursor: pointer;
}
.bird-card:not(:has(:checked)) { border-style: dashed; background: none }
.bird-card.away { cursor: default }
.bird-card input { grid-area: 1 / 3; margin: 0 }
.bird-card strong { grid-area: 1 / 2; font-size: 13.5px }
.bird-card :global(.portrait) { grid-area: 1 / 1 / 4 }
.bird-card :global(.trust-bar), .bird-card :global(.compass-error), .bird-card small { grid-column: 2 / 4 }
.bird-card small { font-size: 12px; line-height: 1.15 }

@media (max-width: 400px) {
  .place-picker select, .place-picker output { grid-column: 2 / 4; text-align: left }
  .place-picker span { min-width: 0 }
  .bird-card :global(.portrait) { width: 28px }
}

@media (forced-colors: active) { meter { outline: 1px solid } }
