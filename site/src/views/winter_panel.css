.pairing { display: grid; grid-template-columns: 1fr 1fr; align-items: start; gap: 6px; outline: none }
fieldset { display: grid; gap: 5px; min-width: 0; margin: 0; padding: 0; border: 0 }
legend { margin-bottom: 3px; padding: 0; font-size: 13px; font-weight: 600 }

.candidate { position: relative; margin: 0 }
.candidate label {
  display: grid;
  grid-template-columns: auto minmax(0, 1fr) auto;
  align-items: center;
  gap: 0 5px;
  padding: 4px 22px 4px 4px;
  border: 1px solid var(--rule);
  border-radius: 6px;
  background: #fffdf6;
  font-size: 12px;
  line-height: 1.3;
  cursor: pointer;
}
.candidate label:has(:checked) { border-color: var(--primary); box-shadow: 0 0 0 1.5px var(--primary) }
.candidate label:has(:focus-visible) { outline: 2px solid var(--ink); outline-offset: 2px }
.candidate input { position: absolute; inset: 0; width: 100%; height: 100%; margin: 0; opacity: 0; cursor: inherit }
.candidate strong { grid-area: 1 / 2; color: var(--ink); font-size: 13.5px }
.candidate small { grid-area: 2 / 2; color: var(--landmarks); font-size: 12px; font-weight: 600 }
.candidate :global(.portrait) { grid-area: 1 / 1 / 4; width: 34px }
.candidate :global(.compass-error) { grid-area: 2 / 2 }
.candidate :global(.keenness) { position: relative; grid-area: 1 / 3 / 3 }
.candidate :global(.trust-bar) { grid-area: 3 / 2 / 4 / 4; height: 5px; margin-top: 2px }
.candidate :global(.marks) { position: relative; grid-area: 4 / 1 / 5 / 4; height: 18px; margin: 5px 0 0 1px }
.candidate .open-card { position: absolute; right: 1px; bottom: 2px; height: 24px; padding: 0 6px; color: var(--ink); font-size: 12px; text-decoration: underline #b3a381 }
.candidate .retire { position: absolute; top: 0; right: 0; width: 24px; min-width: 0; height: 26px; min-height: 0; padding: 0 5px }

.candidate :global(.pips i) { width: 6px; height: 6px }
@media (max-width: 400px) { .candidate :global(.portrait) { width: 22px } }
@media (max-width: 359px) { .pairing { grid-template-columns: 1fr } }

.chick label { background: #eef5e2; cursor: default }
.chick :global(.portrait) { animation: hatch 0.6s cubic-bezier(0.3, 1.8, 0.5, 1) }
@keyframes hatch { from { transform: scale(0) rotate(-40deg) } }
@media (prefers-reduced-motion: reduce) { .chick :global(.portrait) { animation: none } }

.nest { display: flex; flex-wrap: wrap; align-items: center; justify-content: space-between; gap: 6px; padding: 8px 10px; border-radius: 6px; background: #f1e8cf; font-size: 13px }
.nest p { width: 100%; margin: 0; line-height: 1.35 }
.prospects { margin: 0; padding: 0; list-style: none; font-size: 12px; line-height: 1.35 }
.prospects li { display: grid; grid-template-columns: 5.4em auto auto; justify-content: start; align-items: center; gap: 6px; margin: 0 }

@media (forced-colors: active) {
  .candidate label:has(:checked) { padding: 1px 19px 1px 1px; border: 4px solid Highlight }

  /* These are given a border, which would lie on the last pip. */
  .candidate button { border: 0 }
}
