.form-card { --background: var(--cream); --row-background: var(--cream); width: min(60rem, 100vw - 16px); max-width: none; scroll-padding-top: 90px; padding: 0 20px 16px; background: var(--cream); color: var(--ink) }
.form-card > * { margin-block: 0 }

/* The name and the way out stay in view as the lines scroll. */
.form-card > header { position: sticky; top: 0; z-index: 5; display: flex; align-items: center; gap: 12px; padding: 12px 0 8px; border-bottom: 1px solid var(--rule); background: var(--cream) }
header > :global(.portrait) { width: 57px; height: 52px }
hgroup { flex: 1; min-width: 0; margin: 0 }
h2 { margin: 0; outline: none; font-family: var(--font-heading); font-size: 26px; line-height: 1.1 }
hgroup p { margin: 0; color: var(--muted-foreground); font-size: 13px; line-height: 1.25 }

.overview { display: flex; flex-wrap: wrap; gap: 14px 28px; padding: 12px 0; border-bottom: 1px solid var(--rule) }
.overview > :global(.trust-chart) { flex: 3 1 22rem; min-width: 0 }
.weather-record { flex: 1 1 13rem }
h3 { margin: 0; font-family: var(--font-heading); font-size: 17px; line-height: 18px }
dl { display: grid; gap: 4px; margin: 6px 0 }
dl div { display: flex; align-items: center; justify-content: space-between; padding: 8px 10px; border: 1px solid var(--rule); border-radius: 6px; background: #fffdf6 }
dt { color: inherit }
dd { margin: 0; font-family: var(--font-heading); font-size: 19px; line-height: 1.2 }
dl .untried { border-style: dashed; background: none; color: var(--muted-foreground) }
.weather-record p { margin: 0; color: var(--muted-foreground); font-size: 12px; line-height: 1.3 }

.form-card > .note { margin: 12px 0 4px; color: var(--muted-foreground); font-size: 13px }
.flights :global(thead th) { white-space: normal }
.stray { padding: 1px 6px; border-radius: 8px; background: var(--night); color: var(--cream); font-size: 11.5px; font-weight: 600; white-space: nowrap }
.prize { white-space: nowrap }
.shares { display: inline-grid; gap: 1px; width: 5.2em; font-variant-numeric: tabular-nums; line-height: 1.2; vertical-align: middle }
.shares :global(.trust-bar) { height: 4px }

@container (width <= 48rem) { .flights :global(tbody tr) { grid-template-columns: 1fr 1.25fr 1.1fr } }
@media (max-width: 400px) { .form-card { padding-inline: 10px } }
