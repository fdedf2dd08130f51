p { margin: 0 0 8px; color: var(--muted-foreground); font-size: 13px }
.lost { margin: 8px 0 0; font-style: italic }
.sky { display: inline-flex; align-items: center; gap: 5px; vertical-align: top }
@media (max-width: 400px) { .sky :global(svg) { display: none } }
